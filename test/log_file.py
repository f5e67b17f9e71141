# The bytes of a log file, for the scripts in this folder. This checks what src/layout.stet writes,
# so it takes nothing from the program, and has to be changed by hand if the format is.
import pathlib
import struct

LOG = pathlib.Path("site/lifts.log")
BLOCK_SIZE = 4096
MARK_OFFSETS = [0, BLOCK_SIZE]
FIRST_BATCH_OFFSET = 2 * BLOCK_SIZE
HEADER_SIZE = 24


# Returns the offset and the count of lifts that a mark gives. Its checksum isn't checked.
def decode_mark(data, at=0):
    return struct.unpack_from("<QQ", data, at + len(b"LIFTLOG1"))


def marked_size(log):
    return max(decode_mark(log, at)[0] for at in MARK_OFFSETS)


# Returns the count of lifts before a batch, and the size of its body.
def decode_header(data, at=0):
    return struct.unpack_from("<QQ", data, at)


# Yields where each batch starts and ends, in a log that has no unfinished tail.
def batches_in(log):
    start = FIRST_BATCH_OFFSET
    while start < len(log):
        end = start + HEADER_SIZE + decode_header(log, start)[1]
        yield start, end
        start = end
    assert start == len(log)


def crc32c(data):
    crc = 0xFFFFFFFF
    for byte in data:
        crc ^= byte
        for _ in range(8):
            crc = crc >> 1 ^ 0x82F63B78 * (crc & 1)
    return crc ^ 0xFFFFFFFF


# Makes a batch whole again, after its body was edited.
def renew_checksums(log, start, end):
    struct.pack_into("<I", log, start + 16, crc32c(log[start + HEADER_SIZE : end]))
    struct.pack_into("<I", log, start + 20, crc32c(log[start : start + 20]))


def overwrite(offset, data):
    with LOG.open("r+b") as file:
        file.seek(offset)
        file.write(data)
