expect Choice.from_key("1") == :level(0) and Choice.from_key("18") == :level(17)
expect Choice.from_key(each("", "0", "19", "-1", "one")) is none
expect Choice.level(4).key() == "5" and Choice.level(4).caption() == "Dam 5 of 18"
expect Choice.level(16).next() == :level(17) and Choice.level(17).next() is none
