// The exhibits' turns, their tours, and which tours are retired.
import exec { Script }
import server/scenarios { becomes_true, main_host }
import ../main { with_gallery, with_gallery_file }
import ./helpers/galleries { exhibit, gallery_file, program, pump_tour, pumps }
import ./helpers/screens { pass, screen }

with scenarios

const lost_tour = `{"name": "myth", "steps": [{"expect": "Atlantis"}, {"type": "#"}]}`

test "exhibits take turns, and a broken one is skipped" {
  programs = [("brine", program("brine")), ("shaft", program("shaft"))]
  with_gallery([exhibit("brine"), exhibit("missing"), exhibit("shaft")], programs, host => {
    for name in ["brine", "shaft", "brine"] {
      expect screen(host).contains("Welcome to {name}")
      pass(20s)
    }
  })
}

test "a terminal with no working exhibit says so, and recovers" {
  with_gallery([exhibit("brine")], [], host => {
    expect screen(host).contains("isn't ready")
    Exec.register("brine", program("brine"))
    pass(5s)
    expect screen(host).contains("Welcome to brine")
  })
}

test "a tour plays again and again, each time on a new copy" {
  with_gallery([exhibit("brine", [pump_tour])], [("brine", pumps())], host => {
    pass(3s)
    expect screen(host).contains("Pumping") and screen(host).contains("demonstration: pumps")
    pass(30s)
    expect Exec.stdin_of(0) == "" and Exec.calls.size == 7
    for tour_copy in 1..7 { expect Exec.stdin_of(tour_copy) == "###" }
    expect not host.stderr().contains("tour pumps")
  })
}

test "a tour presses a key with its modifiers" {
  tour = `{"name": "keys", "steps": [{"press": "ctrl+a"}, {"press": "shift+tab"}]}`
  with_gallery([exhibit("brine", [tour])], [("brine", program("brine"))], _ => {
    pass(3s)
    expect Exec.stdin_of(1) == "\u{1}\u{1b}[Z"
  })
}

test "a slow exhibit and its tour get the patience that the operator set" {
  file = gallery_file([exhibit("brine", [pump_tour])], [`"patience_seconds": 20`])
  slow = Script {
    steps: [
      :sleep(19s),
      :stdout("Welcome"),
      :read_until("###"),
      :sleep(19s),
      :stdout("Pumping"),
      :read_to_end,
    ],
  }

  with_gallery_file(file, [("brine", slow)], host => {
    pass(55s)
    expect becomes_true(10s, () => screen(host).contains("Pumping"))
    expect not host.stderr().contains("of brine")
  })
}

test "each exhibit plays its own tours, and one's failures aren't the other's" {
  exhibits = [exhibit("brine", [pump_tour]), exhibit("shaft", [lost_tour])]
  with_gallery(exhibits, [("brine", pumps()), ("shaft", program("shaft"))], host => {
    pass(1m)
    log = host.stderr()
    expect log.contains("tour myth of shaft is retired") and not log.contains("of brine")
    expect becomes_true(30s, () => screen(host).contains("Pumping"))
  })
}

test "a tour that loses its place three times is retired, and the other plays on" {
  with_gallery([exhibit("brine", [lost_tour, pump_tour])], [("brine", pumps())], host => {
    pass(2m)
    expect becomes_true(6s, () => screen(host).contains("Pumping"))
    log = host.stderr()
    expect log.count("tour myth of brine lost its place: it never saw Atlantis") == 3
    expect log.count("is retired") == 1 and log.contains("tour myth of brine is retired")
  })
}

test "a tour that crashes three times is retired, and the welcome screen stays" {
  crashing = Script { steps: [:stdout("Welcome"), :read_until("##")], code: 9 }
  with_gallery([exhibit("brine", [pump_tour])], [("brine", crashing)], host => {
    pass(1m)
    expect screen(host).contains("Welcome") and Exec.calls.size == 4
    log = host.stderr()
    expect log.count("crashed: its program exited with code 9") == 3
    expect log.contains("tour pumps of brine is retired")
  })
}

test "an exhibit that's out of order doesn't lose its tours" {
  with_gallery([exhibit("brine", [pump_tour])], [], host => {
    pass(1m)
    Exec.register("brine", pumps())
    expect becomes_true(20s, () => screen(host).contains("Pumping"))
  })
}

test "a tour isn't retired because its copies can't be started for a while" {
  with_gallery([exhibit("brine", [pump_tour])], [("brine", pumps())], host => {
    main_host().edit_disk(disk => disk.denied = ["work/docent-homes"])
    pass(1m)
    expect host.stderr().count("tour pumps of brine was skipped: its program couldn't start") == 3
    main_host().edit_disk(disk => disk.denied = [])
    expect not host.stderr().contains("is retired")
    expect becomes_true(25s, () => screen(host).contains("Pumping"))
  })
}

test "a tour isn't retired because its program fails before the welcome screen for a while" {
  broken = each(Script { code: 1 }, Script { steps: [:stdout("Connecting"), :read_to_end] })
  with_gallery([exhibit("brine", [pump_tour])], [("brine", pumps())], host => {
    Exec.register("brine", broken)
    pass(80s)
    Exec.register("brine", pumps())
    expect not host.stderr().contains("is retired")
    expect host.stderr().count("tour pumps of brine was skipped") >= 3
    expect becomes_true(35s, () => screen(host).contains("Pumping"))
  })
}

test "a tour that visitors keep interrupting isn't retired" {
  with_gallery([exhibit("brine", [pump_tour])], [("brine", pumps())], host => {
    for _ in 0..4 {
      expect becomes_true(10s, () => screen(host).contains("demonstration: pumps"))
      host.type_text(" ")
      pass(37s)
    }

    expect not host.stderr().contains("tour pumps")
  })
}
