place,kind
store,mixed
knitter,machine
rack,oldest-first
