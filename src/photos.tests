import test_tabs { css }
import server/scenarios { anonymous, becomes_true, kill, start }
import ./account { joined }
import ./helpers { as_upload, collective, small_png }
import ./main { play }

with scenarios

test "a coordinator's photo is shown to anyone, lasts through a restart, and can be removed" {
  play(() => {
    team = collective()
    team.cora.send(Server.photos.set(team.star, as_upload(small_png())))
    kill()
    start([])
    expect anonymous().get("/photos/{team.star}").status() == 200
    team.cora.send(Server.photos.remove(team.star))
    expect anonymous().get("/photos/{team.star}").status() == 404
  })
}

test "only a coordinator sets or removes a photo, and it has to be a picture" {
  play(() => {
    team = collective()
    for client in [copy team.ann.client, joined("pat")] {
      expect client.send(Server.photos.set(team.star, as_upload(small_png()))) fails e
        and e.kind is :forbidden
      expect client.send(Server.photos.remove(team.star)) fails e and e.kind is :forbidden
    }

    expect team.cora.send(Server.photos.set(team.star, as_upload(concat(["<script>"])))) fails e
      and e.message == "That file isn't a picture."
  })
}

test "the page sends a photo without the place that it was taken, and shows it" with test_tabs {
  play(() => {
    team = collective()
    tab = team.cora.open_tab("/quilts/{team.star}")
    tab.add_file("notes.txt", "text/plain", "not a picture")
    tab.add_file("star.png", "image/png", small_png())
    tab.drop_files(css(".drop-zone"), ["notes.txt"])
    expect becomes_true(
      5s,
      () => tab.has_text(css("main"), "That file can't be read as a picture."),
    )

    tab.drop_files(css(".drop-zone"), ["star.png"])
    expect becomes_true(5s, () => tab.is_visible("Replace the photo"))
    expect tab.count(css(".wall img")) == 1 and tab.count(css(".sketch")) == 0
    served = anonymous().get("/photos/{team.star}")
    expect served.header("content-type") == "image/jpeg" and not served.contains("Elm Street")
  })
}
