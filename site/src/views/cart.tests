import ../cards { card_sizes }

expect spots.size >= card_sizes.sum(size => Int(size))
