import test_tabs { BrowserTab, becomes_true, css, open_tab }
import ../page { open_episode }

with test_tabs

// A <video> plays a WAV file too, which is much easier to make. This one is silent.
fn recording(seconds: Int) -> List<u8> {
  size = u32(seconds * 8000)
  var bytes = concat(["RIFF"])
  bytes.put_le32(size + 36)
  bytes.extend("WAVEfmt ")
  for word in [16, 0x0001_0001, 8000, 8000, 0x0008_0001] { bytes.put_le32(u32(word)) }
  bytes.extend("data")
  bytes.put_le32(size)
  bytes.grow_by(size, 128)
  bytes
}

fn add_with_video(contents: [u8]) -> BrowserTab {
  tab = open_tab("/")
  tab.add_file("cut.wav", "audio/wav", contents)
  tab.click("Add an episode")
  tab.type(css(".chooser input[type=file]"), "cut.wav")
  tab
}

test "a video gives its episode a length and a picture, until the page is reloaded" {
  tab = add_with_video(recording(75))
  expect becomes_true(20s, () => tab.is_visible("Using “cut.wav”."))
  expect tab.value("Length") == "01:15:00"
  tab.click("Add")
  expect tab.count(css(".screen video")) == 1 and not tab.is_visible("Attach a video…")
  open_episode(tab, 1)
  expect tab.count(css("video")) == 0
  tab.reload()
  open_episode(tab, 7)
  expect tab.is_visible("Attach a video…")
}

test "a file that can't be played is refused" {
  tab = add_with_video("These are only words.".bytes)
  expect becomes_true(20s, () => tab.is_visible("This browser can't play “cut.wav”."))
  expect tab.value("Length") == ""
}
