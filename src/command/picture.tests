// The picture as a whole, and its captions.
import server/scenarios { run_command }
import ./samples { pattern_file, sector, sector_site }
import ./tool { with_tool }

test "the picture is SVG, with the antenna's name escaped and the scale that was asked for"
    with scenarios {
  with_tool(() => {
    picture = run_command("in --scale 25").stdout
    expect picture.starts_with("<svg xmlns=") and picture.ends_with("</svg>\n")
    expect picture.contains("<title>Test &lt;panel&gt; &amp; co</title>")
    expect picture.contains("down to -25 dB at the center")

    // The back lobe is at -20 dB, so it's a fifth of the way from the center to the rim.
    expect picture.contains("<polyline class='leader lobe' points='0,44 0,220 ")
  })
}

test "the picture's caption says what the bars mean at the depth that was asked for"
    with scenarios {
  (depth, dips) = each((3, ""), (6, ", and across dips that stay above -6 dB"))
  with_tool(() => {
    expect run_command("in --height 30 --tilts 2 --depth {depth}").stdout
      .contains(">The bars are covered ground: where any lobe is above half power{dips}. ")
  })
}

test "with a link, the picture says where the signal is from, and what its bars and curves are"
    with scenarios {
  input = pattern_file(header: "GAIN 17.5 dBi, FREQUENCY 1800", vertical: sector)
  with_tool(() => {
    picture = run_command("{sector_site} --power 15 --need -100", input: input).stdout
    expect picture.contains(
      ">Signal from 15 dBm and 17.5 dBi at 1800 MHz, exponent 2, needing -100 dBm<"
    )
    expect picture.contains("where the signal is at least the need")
    expect not picture.contains("above half power") and not picture.contains("before any loss")
  })
}
