// Tests of the whole command: --aim.
import server/scenarios { CommandResult, run_command, write_file }
import ./main {
  example, example_aimed, example_model, example_targets, failure, run_aiming, with_tool,
}

test "the example's targets are aimed, with the model that was saved for it" with scenarios {
  with_tool(() => {
    expect run_aiming(example_targets) == CommandResult { stdout: example_aimed }
    expect run_command("night.csv --out new.model").exit_code == 0
    expect run_command("- --aim new.model", input: example_targets)
      == CommandResult { stdout: example_aimed }
  })
}

test "a target is aimed from its own side, or by its hour angle if that's auto" with scenarios {
  targets = """
    star,time,latitude,longitude,star_ra,star_dec,pier
    blank,2027-01-07T22:00:00Z,51.48,-2.59,04:37:30.0,+16:33:30,
    east,2027-01-07T22:00:00Z,51.48,-2.59,04:37:30.0,+16:33:30,east
    west,2027-01-07T22:00:00Z,51.48,-2.59,04:37:30.0,+16:33:30,west
    west,2027-01-07T22:00:00Z,51.48,-2.59,04:37:30.0,+16:33:30,west
    on the meridian,2027-01-07T22:00:00Z,51.48,-2.59,04:58:35.87,+20:00:00,auto
    just before it,2027-01-07T22:00:00Z,51.48,-2.59,04:58:35.93,+20:00:00,auto
    under the pole,2027-01-07T22:00:00Z,51.48,-2.59,16:58:35.87,+70:00:00,auto
    """
  answers = """
    line,star,altitude,pier,mount_ra,mount_dec,miss,verdict
    2,blank,54.8,east,04:37:52.20,+16:44:54,,aimed
    3,east,54.8,east,04:37:52.20,+16:44:54,,aimed
    4,west,54.8,west,04:37:41.33,+16:36:58,,aimed
    5,west,54.8,west,04:37:41.33,+16:36:58,,aimed
    6,on the meridian,58.5,east,04:58:57.67,+20:11:36,,aimed
    7,just before it,58.5,west,04:58:47.00,+20:03:41,,aimed
    8,under the pole,31.5,east,16:59:37.60,+69:58:35,,aimed
    """
  with_tool(() => {
    expect run_aiming(targets) == CommandResult { stdout: "{answers}\n" }
  })
}

test "a target that's below the horizon or out of reach gets a row, and exits with 1"
    with scenarios {
  targets = """
    star,time,latitude,longitude,star_ra,star_dec,pier
    Antares,2027-01-07T22:00:00Z,51.48,-2.59,16:31:06.0,-26:29:24,auto
    only lifted,2027-01-07T22:00:00Z,51.48,-2.59,04:58:35.87,-38:40:00,auto
    just up,2027-01-07T22:00:00Z,51.48,-2.59,04:58:35.87,-38:25:00,auto
    no reading,2027-01-07T22:00:00Z,51.48,-2.59,07:00:00.0,+89:51:00,east
    two readings,2027-01-07T22:00:00Z,51.48,-2.59,07:00:00.0,+89:51:00,west
    by the axis,2027-01-07T22:00:00Z,51.48,-2.59,06:42:00.0,+89:53:00,west
    Capella,2027-01-07T22:00:00Z,51.48,-2.59,05:18:42.0,+46:01:12,auto
    """
  answers = """
    line,star,altitude,pier,mount_ra,mount_dec,miss,verdict
    2,Antares,-64.5,west,,,,below the horizon
    3,only lifted,-0.1,east,,,,below the horizon
    4,just up,0.1,east,04:59:16.53,-37:45:55,,aimed
    5,no reading,51.6,east,,,,out of reach
    6,two readings,51.6,west,06:49:38.60,+89:53:56,,aimed
    7,by the axis,51.6,west,,,,out of reach
    8,Capella,83.6,west,05:18:47.40,+46:04:35,,aimed
    """
  with_tool(() => {
    expect run_aiming(targets) == CommandResult { exit_code: 1, stdout: "{answers}\n" }
  })
}

test "a reading that's filled in gets its miss" with scenarios {
  targets = """
    star,time,latitude,longitude,star_ra,star_dec,mount_ra,mount_dec,pier
    Betelgeuse,2027-01-06T21:04:00Z,51.48,-2.59,05:56:36.0,+07:24:36,05:56:49.1,+07:29:14,west
    Castor,2027-01-06T21:28:00Z,51.48,-2.59,07:36:18.0,+31:49:48,07:35:01.3,+31:35:22,west
    Polaris,2027-01-06T21:52:00Z,51.48,-2.59,03:07:00.0,+89:22:48,02:35:28.2,+89:30:37,east
    Antares,2027-01-06T22:16:00Z,51.48,-2.59,16:31:06.0,-26:29:24,16:31:10.1,-26:39:35,west
    M42,2027-01-06T22:20:00Z,51.48,-2.59,05:36:37.0,-05:22:30,,,auto
    """
  answers = """
    line,star,altitude,pier,mount_ra,mount_dec,miss,verdict
    2,Betelgeuse,39.7,west,05:56:49.47,+07:29:20,7,aimed
    3,Castor,49.8,west,07:36:38.87,+31:53:18,1645,aimed
    4,Polaris,52.0,east,02:35:14.87,+89:30:45,8,aimed
    5,Antares,-63.9,west,,,,below the horizon
    6,M42,33.0,west,05:36:51.60,-05:17:38,,aimed
    """
  with_tool(() => {
    expect run_aiming(targets) == CommandResult { exit_code: 1, stdout: "{answers}\n" }
  })
}

test "a southern mount that was never synced is aimed, by a model that was edited" with scenarios {
  edited = "# Never synced.\r\n\r\nME = -1800\r\nMA=2900.7\r\n  NP=-310\r\nCH=640.2\r\nID=52000\r\nIH=-431200.5"
  targets = """
    star,time,latitude,longitude,star_ra,star_dec,pier,pressure,temperature
    47 Tuc,2027-01-07T22:31:00+11:00,-31.27,149.06,00:25:16.0,-71:55:54,auto,885,18
    Eta Carinae,2027-01-07T22:42:00+11:00,-31.27,149.06,10:46:07.0,-59:49:37,auto,885,18
    Eta Carinae,2027-01-07T22:42:00+11:00,-31.27,149.06,10:46:07.0,-59:49:37,auto,0,18
    Sirius,2027-01-07T22:50:00+11:00,-31.27,149.06,06:46:18.0,-16:45:00,east,,
    """
  answers = """
    line,star,altitude,pier,mount_ra,mount_dec,miss,verdict
    2,47 Tuc,38.1,east,16:40:07.60,-86:50:05,,aimed
    3,Eta Carinae,26.6,west,02:41:29.40,-44:35:00,,aimed
    4,Eta Carinae,26.6,west,02:41:42.20,-44:34:32,,aimed
    5,Sirius,60.6,east,22:48:33.73,-30:22:42,,aimed
    """
  with_tool(() => {
    write_file("south.model", edited)
    expect run_command("--aim south.model -", input: targets)
      == CommandResult { stdout: "{answers}\n" }
  })
}

test "a target by the pole may be out of reach from just one side, and still has its miss"
    with scenarios {
  edited = "  # Edited.\nIH=0\nID=-6e2\nCH=0\nNP=0\nMA=0\nME=+0\n"
  targets = """
    Star, Time ,Latitude,Longitude,Star_RA,Star_Dec,Mount_RA,Mount_Dec,Pier,Pressure
    "The ""Pole""\",2027-01-07T22:00:00Z,50,0,03:00:00,+89:58:20,03:00:00,+90:00:00,East,0
    Other side,2027-01-07T22:00:00Z,50,0,03:00:00,+89:58:20,,,West,0
    """
  answers = """
    line,star,altitude,pier,mount_ra,mount_dec,miss,verdict
    2,"The ""Pole""\",50.0,east,,,500,out of reach
    3,Other side,50.0,west,03:00:00.00,+89:48:20,,aimed
    """
  with_tool(() => {
    expect run_aiming(targets, edited) == CommandResult { exit_code: 1, stdout: "{answers}\n" }
  })
}

test "no targets give just the header" with scenarios {
  with_tool(() => {
    expect run_aiming(example_targets.lines()[0])
      == CommandResult { stdout: "{example_aimed.lines()[0]}\n" }
  })
}

test "a model that can't be used exits with 2" with scenarios {
  with_tool(() => {
    expect run_aiming(example_targets, example_model.replace("NP=-53.0\n", ""))
      == failure(2, "the model has no NP")
    expect run_command("targets.csv --aim missing")
      == failure(2, `"missing": no such file or folder`)
    expect run_aiming(example_targets, concat([example_model, [0xb0]]))
      == failure(2, "line 8 of the model: \"\u{fffd}\" isn't NAME=value")
    expect run_aiming(example_targets, concat([example_model, "# 51", [0xb0]])).exit_code == 0
  })
}

test "targets that can't be used exit with 2, and no row is printed" with scenarios {
  targets = """
    star,time,latitude,longitude,star_ra,star_dec,mount_ra,mount_dec,pier
    Betelgeuse,2027-01-06T21:04:00Z,51.48,-2.59,05:56:36.0,+07:24:36,05:56:49.1,+07:29:14,west
    Rigel,2027-01-06T21:08:00Z,51.48,-2.59,05:15:48.0,-08:10:12,05:16:00.2,-08:04:40,auto
    """
  with_tool(() => {
    expect run_aiming(targets)
      == failure(2, `line 3: pier is "auto", but has to be east or west when there's a reading`)
    expect run_aiming([0xff]) == failure(2, "the targets aren't UTF-8")
  })
}

test "--aim is refused with an option that's for fitting" with scenarios {
  (options, named) = each(
    ("--out mount.model", "--out"),
    ("--allow-poor", "--allow-poor"),
    ("--allow-poor -o mount.model", "--out or --allow-poor"),
  )
  with_tool(() => {
    expect run_aiming(example_targets, options: options)
      == failure(2, "--aim can't be used with {named}")
  })
}

test "a damaged model or target is answered or refused, without a panic" (position: u16, byte: u8)
    with scenarios {
  var both = concat([example_model, example])
  both[Int(position) % both.size] = byte
  with_tool(() => {
    ran = run_aiming(both[example_model.size..], both[..example_model.size])
    expect ran.exit_code <= 2 and ran.stdout.is_empty() == (ran.exit_code == 2)
  })
}
