part of job

proof fn names_differ(a: Band, b: Band) {
  claim (file_name(a, "cam") == file_name(b, "cam")) == (a == b)
  claim file_name(a, "cam") != file_name(b, "svg")

  name_reads_back(a)
  name_reads_back(b)
  prove file_name(a, "cam").last() == 'm' and file_name(b, "svg").last() == 'g'
}

proof fn name_reads_back(band: Band) {
  spec name = file_name(band, "cam")
  spec dash = name.skip(0, ascii_set("0123456789"))
  claim dash + 8 <= name.size
    and value_of_digits(name[..dash], 10) == band.slowest
    and value_of_digits(name[dash + 1..name.size - 7], 10) == band.fastest

  number_reads_back_at(name, 0, band.slowest)
  number_reads_back_at(name, decimal(band.slowest).size + 1, band.fastest)
}
