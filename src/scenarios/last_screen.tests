// What a visitor sees once their program has ended.
import exec { Script }
import server/scenarios
import ../main { with_gallery, with_quick_gallery }
import ./helpers/galleries { exhibit, lamp_room, tally }
import ./helpers/screens { down, f1, menu_hint, pass, screen, type_after, warning, words_on }
import ./helpers/visits { with_signed_guestbook }

with scenarios

test "the last screen of a program that has ended gets its allowance and its warning" {
  with_signed_guestbook([], scene: host => {
    pass(22s)
    expect screen(host).contains("Hello Ada") and screen(host).contains("Press Enter")
    pass(15s)
    expect screen(host).contains(warning)
    pass(2s)
    expect screen(host).contains("Press any key to begin")
  })
}

test "Enter restarts a program that has ended, without what was typed meanwhile" {
  with_signed_guestbook([], scene: host => {
    pass(1s)
    host.type_text(" Lovelace\rBo")
    pass(1s)
    expect Exec.stdin_of(1) == "Bo" and not screen(host).contains("Ada")
  })
}

test "a crash leaves its last screen up until the reset, and isn't logged" {
  crashing = Script {
    steps: [:stdout("Welcome\r\n"), :read_until("Ada\r"), :stdout("Hello Ada")],
    code: 3,
  }

  with_quick_gallery([exhibit("book")], [("book", crashing)], host => {
    host.type_text(" Ada\r")
    pass(1.9s)
    expect words_on(host) == "Welcome Hello Ada book Press Enter to start again. {menu_hint}"
    pass(300ms)
    expect screen(host).contains(warning)
    pass(3s)
    expect words_on(host) == "Welcome book Press any key to begin" and host.stderr() == ""
  })
}

test "Enter gives the next exhibit while this one's next copy is still loading" {
  (delay, shown) = each((1.2s, "Your name: The lamp room"), (4s, "Welcome quiz"))
  quiz = Script {
    steps: [:sleep(3s), :stdout("Welcome\r\n"), :read_until("salt\r"), :stdout("Your score: 9")],
  }

  programs = [("quiz", quiz), ("tally", tally([:read_to_end]))]
  with_gallery([exhibit("quiz"), lamp_room], programs, host => {
    // The menu key begins a visit, so the quiz has to load once more before it can be chosen.
    type_after(host, 3s, f1)
    type_after(host, 4s, "{down}{down}\rsalt\r")
    pass(delay)
    expect screen(host).contains("Your score: 9")
    type_after(host, 0s, "\r")
    expect words_on(host) == "{shown} {menu_hint}"
  })
}
