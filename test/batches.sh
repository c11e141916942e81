# The batches that several scripts use. They read this file in, and it isn't run by itself.

# Prints a batch that gives the keys from $1 to $2 a value that starts with $3.
puts() { seq "$1" "$2" | awk -v day="$3" '{ print "put\tkey-" $1 "\t" day "-" $1 }'; }

# Prints a batch that deletes the keys from $1 to $2.
dels() { seq "$1" "$2" | sed 's/^/del\tkey-/'; }
