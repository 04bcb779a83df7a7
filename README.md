# rangeset
Sets of integers, held as separate ranges, that can be added, multiplied and divided as wholes.
