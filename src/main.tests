import server/scenarios { power_loss, run_command }
import ./scene { ok, refused, start_daemon, with_daemon }

test "a recording permits nothing at first, and outlasts a power cut" with scenarios {
  with_daemon(main, () => {
    expect ok("add story story.wav --speaker Mere") == "added story, with no uses permitted yet\n"
    power_loss()
    _ = start_daemon()
    expect ok("list") == "story\toriginal\t(no uses)\n"
  })
}

test "a recording needs a speaker, a file and a name of its own" with scenarios {
  with_daemon(main, () => {
    _ = ok("add story story.wav --speaker Mere")
    expect run_command("add story song.wav --speaker Mere") == refused("the name story is taken")
    expect run_command("add song song.wav").exit_code == 2
    expect run_command("add ../song song.wav --speaker Mere").exit_code == 2
    expect run_command("add song missing.wav --speaker Mere").exit_code == 3
    expect ok("list") == "story\toriginal\t(no uses)\n"
  })
}

test "a second daemon leaves the first alone" with scenarios {
  with_daemon(main, () => {
    expect run_command("serve --data data").exit_code == 3
    expect run_command("serve --data other").exit_code == 3
    expect ok("list") == ""
  })
}
