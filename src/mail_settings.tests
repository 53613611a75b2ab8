import server/scenarios { Checkpoint, anonymous, checkpoint, wait }
import ./account { joined, mailed_code }
import ./fjord { mails_to, published_fjord }
import ./handover
import ./homes
import ./main { play }
import ./people { invited }
import ./reset

// The SITE_URL in `play` is https://app.example.
test "the link in every kind of mail leads where the settings say" with scenarios {
  play(() => {
    f = published_fjord()
    joined("ragna").send(Server.homes.choose(f.vik, true))
    _ = joined("nils")
    since = checkpoint()
    _ = invited("bo")
    anonymous().send(Server.reset.send_link("nils@example.com"))
    f.cancel(f.vik, 9)
    f.liv.send(Server.handover.ask_to_publish(""))
    wait(1m)
    f.publish()
    wait(1m)

    for name in ["bo", "nils"] {
      expect links_to(name, since) == ["https://app.example/reset#{mailed_code(name, since)}"]
    }

    expect links_to("sverre", since) == ["https://app.example/publish"]
    expect links_to("ragna", since) == ["https://app.example/villages/{f.vik}"]
  })
}

fn links_to(name: Str, since: Checkpoint) -> List<Text> {
  mails = mails_to(name, since).join("\n")
  mails.words().list().filter(word => word.contains("://")).map(link => Text(link))
}
