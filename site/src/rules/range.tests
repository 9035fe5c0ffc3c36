import ./plot { diameters }

expect ["14.26", " 14.24 ", "0.95", "120.04"].filter_map(it => diameters.tenths_in(it))
  == [143, 142, 10, 1200]

expect ["0.94", "120.05", "", "big", "14 in", "-14", "nan", "inf", "1e999"].all(
  it => diameters.tenths_in(it) is none
)
