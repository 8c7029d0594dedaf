// With --need: the signal on the ground, what it covers, and the best tilt.
import server/scenarios { run_command }
import ./samples { omni, pattern_file, sector, sector_site }
import ./tool { coverage_of, expect_signal_report, refusal, with_tool }

test "each row that has a distance gains its signal, in front or behind" with scenarios {
  link = "--power 15.25 --need -100.125 --gain 17.5 --frequency 1800.5 --exponent 2.75"
  with_tool(() => {
    report = run_command("--text {sector_site} {link}", input: omni).stdout
    expect report.contains(
      "dB\n\nSignal from 15.25 dBm and 17.5 dBi at 1800.5 MHz, exponent 2.75, "
        + "needing -100.125 dBm\n\nTilt 0°"
    )
    expect report.contains("""
        lower edge    400 m behind, -79.4 dBm
        main beam     1,002 m behind, -87.3 dBm
        upper edge    at or above the horizon
        side lobe S1  1,002 m, -87.4 dBm
        gap G2        0 m, -77.3 dBm
      """)
  })
}

test "each tilt lists its weakest signal, its weak stretches and its reach" with scenarios {
  input = pattern_file(vertical: sector)
  site = "--height 35 --tilts 0,2,6 --range 100-800"
  link = "--power 15 --need -100 --gain 17.5 --frequency 1800 --exponent 3"
  report = """
    Signal from 15 dBm and 17.5 dBi at 1800 MHz, exponent 3, needing -100 dBm

    Tilt 0° at a height of 35 m covers 97.3%
      lower edge    294 m, -82.2 dBm
      main beam     501 m, -86.1 dBm
      upper edge    1,671 m, -104.7 dBm
      gap G1        180 m, -104 dBm
      side lobe S1  140 m, -82.9 dBm
      weakest       180 m, -104 dBm
      too weak      171 m to 190 m
      reach         1,253 m

    Tilt 2° at a height of 35 m covers 99.1%
      lower edge    226 m, -78.8 dBm
      main beam     333 m, -80.8 dBm
      upper edge    626 m, -92 dBm
      gap G1        152 m, -101.8 dBm
      side lobe S1  122 m, -81.2 dBm
      weakest       152 m, -101.8 dBm
      too weak      149 m to 155 m
      reach         944 m

    Tilt 6° at a height of 35 m covers 46.6%
      lower edge    154 m, -74 dBm
      main beam     198 m, -74.2 dBm
      upper edge    277 m, -81.4 dBm
      gap G1        114 m, -98.4 dBm
      side lobe S1  96.2 m, -78.4 dBm
      gap G2        668 m, -118.8 dBm
      weakest       800 m, -120.2 dBm
      too weak      426 m to 800 m
      reach         426 m

    Best tilt: 2°, which covers 99.1% of 100 to 800 m

    """
  with_tool(() => expect_signal_report(input, site, link, report))
}

test "a ripple that's no gap still leaves weak ground" with scenarios {
  input = pattern_file(
    header: "frequency 900 MHz, gain 12 dBi",
    vertical: "-10 -20, 0 -2, 2 0, 4 -0.5, 4.2 -2.5, 4.4 -0.5, 10 -2, 20 -20, 30 -25",
  )
  site = "--height 30 --tilts 0 --range 150-450 --depth 6 --scale 1"
  link = "--power 10 --need -90 --exponent 3"
  report = """
    Signal from 10 dBm and 12 dBi at 900 MHz, exponent 3, needing -90 dBm

    Tilt 0° at a height of 30 m covers 97%
      lower edge  161 m, -79 dBm
      main beam   859 m, -97.6 dBm
      upper edge  at or above the horizon
      weakest     409 m, -90.4 dBm
      too weak    406 m to 414 m
      reach       465 m

    Best tilt: 0°, which covers 97% of 150 to 450 m

    """
  with_tool(() => expect_signal_report(input, site, link, report))
}

test "unmeasured ground is listed, and makes the reach a minimum" with scenarios {
  input = pattern_file(vertical: "0 0, 5 -1, 10 -6, 20 -25, 30 -12")
  site = "--height 30 --tilts 0,5 --range 20-600"
  link = "--power 15 --need -96 --gain 15 --frequency 2600 --exponent 3"
  report = """
    Signal from 15 dBm and 15 dBi at 2600 MHz, exponent 3, needing -96 dBm

    Tilt 0° at a height of 30 m covers 94.4%
      lower edge  244 m, -85.5 dBm
      main beam   at or above the horizon
      upper edge  not measured
      gap G1      82.4 m, -94 dBm
      weakest     600 m, -94.7 dBm
      unmeasured  20 m to 52 m
      reach       667 m

    Tilt 5° at a height of 30 m covers 51.7%
      lower edge  141 m, -78.5 dBm
      main beam   343 m, -86.9 dBm
      upper edge  not measured
      gap G1      64.3 m, -91.3 dBm
      weakest     64.3 m, -91.3 dBm
      unmeasured  20 m to 42.8 m
      unmeasured  343 m to 600 m
      reach       at least 343 m

    Best tilt: 0°, which covers 94.4% of 20 to 600 m

    """
  with_tool(() => expect_signal_report(input, site, link, report))
}

test "a strong link reaches over 100 km, and lines that aren't needed are skipped" with scenarios {
  input = pattern_file(
    header: "FREQUENCY 1710-1880, GAIN 17",
    vertical: "-30 -30, 0 0, 30 -30, 60 -35, 90 -40",
  )
  site = "--height 30 --tilts 0 --range 50-1000"
  link = "--power 43 --need -100 --gain 17 --frequency 1800"
  report = """
    Signal from 43 dBm and 17 dBi at 1800 MHz, exponent 2, needing -100 dBm

    Tilt 0° at a height of 30 m covers 100%
      lower edge  572 m, -35.7 dBm
      main beam   at or above the horizon
      upper edge  at or above the horizon
      weakest     52 m, -43.1 dBm
      reach       over 100 km

    Best tilt: 0°, which covers 100% of 50 to 1,000 m

    """
  with_tool(() => expect_signal_report(input, site, link, report))
}

test "a tilt that half power passes over can leave the least dead ground" with scenarios {
  site = "--height 35 --tilts 0,2,6 --range 100-800"
  link = "--power 15 --gain 17.5 --frequency 1800 --exponent 3"
  input = pattern_file(vertical: sector)
  with_tool(() => {
    expect coverage_of(input, site).last()?.starts_with("Best tilt: 0°") == true
    expect coverage_of(input, "{site} {link} --need -100 {each("", "--depth 20 --scale 1")}") == [
      "Tilt 0° at a height of 35 m covers 97.3%",
      "Tilt 2° at a height of 35 m covers 99.1%",
      "Tilt 6° at a height of 35 m covers 46.6%",
      "Best tilt: 2°, which covers 99.1% of 100 to 800 m",
    ]
    expect coverage_of(input, "{site} {link} --need -50.25").last()
      == "No tilt gives -50.25 dBm on 100 to 800 m"
  })
}

test "a link that covers none of the range has no best tilt" with scenarios {
  input = pattern_file(
    header: "GAIN 3 dBi, FREQUENCY 433",
    vertical: "-30 -30, 0 0, 30 -30, 60 -35, 90 -40",
  )
  site = "--height 30 --tilts 0,-3 --range 600-1000"
  link = "--power 0 --need -86 --frequency 1000"
  report = """
    Signal from 0 dBm and 3 dBi at 1000 MHz, exponent 2, needing -86 dBm

    Tilt 0° at a height of 30 m covers 0%
      lower edge  572 m, -87.6 dBm
      main beam   at or above the horizon
      upper edge  at or above the horizon
      weakest     1,000 m, -91.2 dBm
      too weak    600 m to 1,000 m
      reach       418 m

    Tilt -3° at a height of 30 m covers 0%
      lower edge  at or above the horizon
      main beam   at or above the horizon
      upper edge  at or above the horizon
      weakest     1,000 m, -94.2 dBm
      too weak    600 m to 1,000 m

    No tilt gives -86 dBm on 600 to 1,000 m

    """
  with_tool(() => expect_signal_report(input, site, link, report))
}

test "of tilts that cover it all, the best has the highest weakest signal" with scenarios {
  input = pattern_file(header: "FREQUENCY 1800, Gain 15.35 dBd", vertical: sector)
  site = "--height 35 --tilts 0,2,4 --range 100-800"
  link = "--power 15 --need -81.5"
  report = """
    Signal from 15 dBm and 17.5 dBi at 1800 MHz, exponent 2, needing -81.5 dBm

    Tilt 0° at a height of 35 m covers 100%
      lower edge    294 m, -57.5 dBm
      main beam     501 m, -59.1 dBm
      upper edge    1,671 m, -72.5 dBm
      gap G1        180 m, -81.3 dBm
      side lobe S1  140 m, -61.3 dBm
      weakest       180 m, -81.3 dBm
      reach         3,864 m

    Tilt 2° at a height of 35 m covers 100%
      lower edge    226 m, -55.2 dBm
      main beam     333 m, -55.6 dBm
      upper edge    626 m, -64 dBm
      gap G1        152 m, -79.9 dBm
      side lobe S1  122 m, -60.1 dBm
      weakest       152 m, -79.9 dBm
      reach         1,657 m

    Tilt 4° at a height of 35 m covers 100%
      lower edge    183 m, -53.5 dBm
      main beam     249 m, -53.1 dBm
      upper edge    385 m, -59.8 dBm
      gap G1        131 m, -78.7 dBm
      side lobe S1  108 m, -59.1 dBm
      gap G2        2,005 m, -100.1 dBm
      weakest       800 m, -80.6 dBm
      reach         827 m

    Best tilt: 2°, which covers 100% of 100 to 800 m

    """
  with_tool(() => expect_signal_report(input, site, link, report))
}

test "weakest signals that are shown alike leave the tie to the aim" with scenarios {
  // The far end is weakest, and a degree more of tilt takes 0.01 or 0.1 dB from it.
  (fall, best) = each(("-0.2", "4.3°"), ("-2", "3.5°"))
  input = pattern_file(vertical: "-30 -30, -20 {fall}, 0 0, 20 -0.2, 30 -30")
  site =
    "--height 30 --tilts 3.5,4.3,5 --range 300-600 --power 0 --need -100 --gain 0 --frequency 1000"
  with_tool(() => {
    expect coverage_of(input, site).last() == "Best tilt: {best}, which covers 100% of 300 to 600 m"
  })
}

test "a cut with no half-power edge isn't tilted with --need either" with scenarios {
  site = "--height 35 --range 100-800 --tilts 0,2"
  link = "--power 15 --need -100 --gain 17.5 --frequency 1800"
  input = pattern_file(vertical: "-10 -1, 0 0, 10 -1, 30 -2")
  with_tool(() => {
    expect run_command("--text {site} {link} --depth {each(1, 3)}", input: input)
      == refusal(1, "the vertical cut has no half-power beam, so there's nothing to tilt")
  })
}
