// Tests of the whole command: J2000 positions, in sightings and in targets.
import server/scenarios { CommandResult, run_command }
import ./main { failure, run_aiming, with_tool }
import ./nights

test "half an arcsecond is rounded alike in either equinox, and without the column" with scenarios {
  header = "star,time,latitude,longitude,star_ra,star_dec,pier"
  sirius = "Sirius,2027-01-07T19:16:09Z,51.48,-2.59,06:45:08.9,-16:42:58,auto"
  m31 = "M31,2027-01-07T21:10:00Z,51.48,-2.59,00:42:44.3,+41:16:09,auto"
  with_tool(() => {
    without = run_aiming("{header}\n{sirius}").stdout
    expect without.ends_with("\n2,Sirius,0.1,west,06:44:07.73,-16:18:16,,aimed\n")
    expect run_aiming("{header},equinox\n{sirius},JNow\n{m31},J2000").stdout
      == "{without}3,M31,54.2,east,00:44:16.73,+41:31:29,,aimed\n"
  })
}

test "one file of targets may mix J2000 and JNow" with scenarios {
  targets = """
    star,time,latitude,longitude,star_ra,star_dec,equinox,pier
    M42,2027-01-07T21:01:00Z,51.48,-2.59,05:35:17.3,-05:23:28,J2000,auto
    M42,2027-01-07T21:01:00Z,51.48,-2.59,05:35:17.3,-05:23:28,JNow,auto
    M42,2027-01-07T21:01:00Z,51.48,-2.59,05:35:17.3,-05:23:28,,auto
    M31,2027-01-07T21:10:00Z,51.48,-2.59,00:42:44.3,+41:16:09,j2000,auto
    M45,2027-01-07T21:15:02Z,51.48,-2.59,56.75,24.1167, J2000 ,east
    Polaris,2027-01-07T21:20:00Z,51.48,-2.59,02:31:49.1,+89:15:51,J2000,auto
    Mars,2027-01-07T23:50:00Z,51.48,-2.59,10:53:10.0,+10:52:00,jnow,auto
    """
  answers = """
    line,star,altitude,pier,mount_ra,mount_dec,miss,verdict
    2,M42,29.5,west,05:36:49.07,-05:17:09,,aimed
    3,M42,29.5,west,05:35:29.40,-05:18:06,,aimed
    4,M42,29.5,west,05:35:29.40,-05:18:06,,aimed
    5,M31,54.2,east,00:44:16.73,+41:31:29,,aimed
    6,M45,62.3,east,03:48:56.33,+24:23:04,,aimed
    7,Polaris,52.1,east,02:39:22.27,+89:31:11,,aimed
    8,Mars,26.3,west,10:53:23.67,+10:55:39,,aimed
    """
  with_tool(() => {
    expect run_aiming(targets) == CommandResult { stdout: "{answers}\n" }
  })
}

test "precession holds before 2000, past 24 hours and at the poles" with scenarios {
  targets = """
    star,time,latitude,longitude,star_ra,star_dec,equinox,pressure
    Theta Persei,2028-11-13T04:33:00Z,45,-75,41.054063,49.227750,J2000,0
    Theta Persei,2000-01-01T12:00:00Z,45,120,41.054063,49.227750,J2000,0
    Theta Persei,1975-11-13T04:33:00Z,45,-75,41.054063,49.227750,J2000,0
    Past 24 hours,2027-01-13T23:00:00Z,45,-75,23:59:30,-00:05:00,J2000,0
    North pole,2027-01-13T23:00:00Z,45,-75,0,90,J2000,0
    Over the pole,2027-01-13T23:00:00Z,45,-75,00:00:00,+89:55:00,J2000,0
    Sigma Octantis,2027-01-10T12:00:00Z,-33.87,151.21,21:08:46.9,-88:57:23,J2000,0
    """
  answers = """
    line,star,altitude,pier,mount_ra,mount_dec,miss,verdict
    2,Theta Persei,84.7,east,02:46:11.33,+49:20:55,,aimed
    3,Theta Persei,85.8,east,02:44:13.00,+49:13:40,,aimed
    4,Theta Persei,84.9,east,02:42:34.40,+49:07:34,,aimed
    5,Past 24 hours,40.7,east,00:00:53.13,+00:04:02,,aimed
    6,North pole,44.9,east,12:00:41.60,+89:50:58,,aimed
    7,Over the pole,44.9,east,11:59:50.00,+89:55:58,,aimed
    8,Sigma Octantis,33.3,east,21:30:20.67,-88:50:28,,aimed
    """
  with_tool(() => {
    expect run_aiming(targets, "IH=0\nID=0\nCH=0\nNP=0\nMA=0\nME=0\n")
      == CommandResult { stdout: "{answers}\n" }
  })
}

test "the side for auto and the horizon go by the position of date" with scenarios {
  targets = """
    star,time,latitude,longitude,star_ra,star_dec,equinox,pier
    Rigel,2027-01-07T22:16:24Z,51.48,-2.59,05:14:32.3,-08:12:06,J2000,auto
    Rigel,2027-01-07T22:16:24Z,51.48,-2.59,05:14:32.3,-08:12:06,JNow,auto
    Sirius,2027-01-07T19:16:09Z,51.48,-2.59,06:45:08.9,-16:42:58,J2000,auto
    Sirius,2027-01-07T19:16:09Z,51.48,-2.59,06:45:08.9,-16:42:58,JNow,auto
    Markab,2027-01-07T23:26:17Z,51.48,-2.59,23:04:45.7,+15:12:19,J2000,auto
    Markab,2027-01-07T23:26:17Z,51.48,-2.59,23:04:45.7,+15:12:19,JNow,auto
    """
  answers = """
    line,star,altitude,pier,mount_ra,mount_dec,miss,verdict
    2,Rigel,30.3,west,05:16:05.93,-08:05:34,,aimed
    3,Rigel,30.3,east,05:15:01.60,-07:59:24,,aimed
    4,Sirius,-0.1,west,,,,below the horizon
    5,Sirius,0.1,west,06:44:07.73,-16:18:16,,aimed
    6,Markab,0.2,east,23:07:32.13,+15:41:46,,aimed
    7,Markab,-0.1,east,,,,below the horizon
    """
  with_tool(() => {
    expect run_aiming(targets) == CommandResult { exit_code: 1, stdout: "{answers}\n" }
  })
}

test "a J2000 target's reading is of date" with scenarios {
  targets = """
    star,time,latitude,longitude,star_ra,star_dec,equinox,mount_ra,mount_dec,pier
    Capella,2027-01-05T21:07:00Z,51.48,-2.59,05:16:41.4,+45:59:53,J2000,05:18:53.27,+46:05:25,west
    Hamal,2027-01-05T21:35:00Z,51.48,-2.59,02:07:10.4,+23:27:45,J2000,02:08:59.00,+23:44:13,east
    Dubhe,2027-01-05T21:47:00Z,51.48,-2.59,11:03:43.7,+61:45:03,JNow,11:06:22.67,+61:35:07,west
    """
  answers = """
    line,star,altitude,pier,mount_ra,mount_dec,miss,verdict
    2,Capella,75.6,west,05:18:53.87,+46:05:19,9,aimed
    3,Hamal,51.7,east,02:08:58.60,+23:44:09,6,aimed
    4,Dubhe,41.0,west,11:04:44.33,+61:43:54,875,aimed
    """
  with_tool(() => {
    expect run_aiming(targets) == CommandResult { stdout: "{answers}\n" }
  })
}

test "J2000 sightings are fitted, and one whose equinox was left blank is an outlier"
    with scenarios {
  with_tool(() => {
    expect run_command("-", input: nights.in_j2000)
      == CommandResult { stdout: "{nights.in_j2000_printed}\n" }
    expect run_command("-", input: nights.mixed_equinoxes)
      == CommandResult { stdout: "{nights.mixed_equinoxes_printed}\n" }
  })
}

test "a wrong J2000 star that's sighted twice is warned of, on both lines" with scenarios {
  with_tool(() => {
    expect run_command("-", input: nights.wrong_twice_in_j2000)
      == CommandResult { stdout: "{nights.wrong_twice_in_j2000_printed}\n" }
  })
}

test "an unknown equinox exits with 2, and nothing is printed" with scenarios {
  targets = """
    star,time,latitude,longitude,star_ra,star_dec,equinox,pier
    M42,2027-01-07T21:01:00Z,51.48,-2.59,05:35:17.3,-05:23:28,J2000,auto
    M31,2027-01-07T21:10:00Z,51.48,-2.59,00:42:44.3,+41:16:09,2000,auto
    """
  with_tool(() => {
    expect run_aiming(targets)
      == failure(2, `line 3: equinox is "2000", but has to be J2000 or JNow`)
    expect run_command("-", input: nights.in_j2000.replace("+05:13:30,J2000", "+05:13:30,B1950"))
      == failure(2, `line 6: equinox is "B1950", but has to be J2000 or JNow`)
  })
}
