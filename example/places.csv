place,kind
yarn-store,oldest-first
greige-bin,mixed
dyed-rack,oldest-first
finished-goods,mixed
knitter,machine
dye-bath,machine
sewing,machine
