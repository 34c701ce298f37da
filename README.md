# camtab
Writes the timing tables of a rotary cam controller. legacy/ has the old C writer and reader.

    camtab show TABLE    # lists a table's rows, as the old reader sees them
