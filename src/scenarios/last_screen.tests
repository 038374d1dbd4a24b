// What a visitor sees once their program has ended.
import server/scenarios
import ./helpers/screens { pass, screen, warning }
import ./helpers/visits { with_signed_guestbook }

with scenarios

test "the last screen of a program that has ended gets its allowance and its warning" {
  with_signed_guestbook([], scene: host => {
    pass(22s)
    expect screen(host).contains("Hello Ada") and screen(host).contains("Press Enter")
    pass(15s)
    expect screen(host).contains(warning)
    pass(2s)
    expect screen(host).contains("Press any key to begin")
  })
}

test "Enter restarts a program that has ended, without what was typed meanwhile" {
  with_signed_guestbook([], scene: host => {
    pass(1s)
    host.type_text(" Lovelace\rBo")
    pass(1s)
    expect Exec.stdin_of(1) == "Bo" and not screen(host).contains("Ada")
  })
}
