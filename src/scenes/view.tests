// The view command.
import server/scenarios { read_file_bytes, run_command, write_file }
import ../depth { Face }
import ../main { small_block, with_tool }
import ../sketches { readings_of }

test "a view can be a PPM picture, which changes with the viewpoint" with scenarios {
  with_tool(() => {
    write_file("block", small_block)
    expect run_command("view block --air none --smallest 2 --width 40 -o a.ppm").exit_code == 0
    expect run_command(
      "view block --air none --smallest 2 --width 40 --turn -70 -o b.ppm"
    ).exit_code == 0
    picture = read_file_bytes("a.ppm") else panic("it wasn't saved")
    header = "P6\n40 30\n255\n"
    expect picture.starts_with(header) and picture.size == header.size + 40 * 30 * 3
    expect read_file_bytes("b.ppm") != picture
    refused = each("--turn nan", "--tilt inf", "--width 15", "--opacity 100")
    expect run_command("view block --air none {refused}").exit_code == 2
  })
}

test "a view follows its options for the viewpoint and the spacing" with scenarios {
  with_tool(() => {
    write_file("block", small_block)
    drawn = run_command("view block --air none --width 16 --turn 135 --tilt=-30").stdout
    expect Face.all.filter(face => drawn.contains(">{face.name.upper_ascii()}<"))
      == [:bottom, :back, :right]

    for spacing in [1, 3] {
      _ = run_command(
        "view block --air none --width 16 --cell 1 --spacing {spacing} -o {spacing}.ppm"
      )
    }

    expect read_file_bytes("1.ppm") != read_file_bytes("3.ppm")
  })
}

test "changing the viewpoint never changes a volume" (turn: i16, tilt: i16) with scenarios {
  with_tool(() => {
    write_file("block", small_block)
    options = "--smallest 1 --cell 2 --spacing 3"
    viewed = run_command("view block --air none {options} --width 16 --turn {turn} --tilt {tilt}")
    volumes = viewed.stdout.lines().filter(line => line.contains("font-size=\"14\""))
    expect volumes.map(line => line.cut('>').1)
      == ["36 mm³</text>", "12 mm³</text>", "12 mm³</text>"]
    expect viewed.stderr.contains("All bone: 60 mm³\n")
  })
}

test "a view that's saved prints only its summary, on standard error" with scenarios {
  block = readings_of("...... ...... ...... | .###.. .###.. ...... | .###.. .###.. .....#")
  with_tool(() => {
    options = "-t 135 --cell 2 --turn 200 --tilt=-30 --width 32 -o v.ppm"
    viewed = run_command("view - {options}", input: block)
    expect viewed.exit_code == 0 and viewed.stdout == ""
    expect viewed.stderr.contains("Kept: 1 fragment, 96 mm³\n")
    expect read_file_bytes("v.ppm") is some(picture) and picture.starts_with("P6\n32 24\n255\n")
  })
}
