# camtab
Writes the timing tables of a rotary cam controller. legacy/ has the old C writer and reader.

    camtab write PLAN FOLDER    # writes a table for each speed band, as in examples/cartoner.plan
    camtab show TABLE           # lists a table's rows, as the old reader sees them
