# Sample lifts for the scripts in this folder, and the lines that the program prints for lifts.


def lift(load):
    return b"Tower 1,%d,2027-01-06T08:30:00.000Z\n" % load


# The output for these lines of input, if they're saved in order.
def with_positions(lines, first=1):
    return b"".join(b"%d,%s" % pair for pair in enumerate(lines, start=first))


# The output for the lifts `first` to `last`, when lift n is at position n.
def shown(first, last):
    return with_positions(map(lift, range(first, last + 1)), first)


def position_of(line):
    return int(line.partition(b",")[0])


def without_position(line):
    return line.partition(b",")[2]
