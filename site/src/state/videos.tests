import test_tabs { BrowserTab, becomes_true, css, open_tab, wait }
import ../page {
  choose_command, current_episode, markers, offer_log, open_episode, open_season, playhead,
  position, save_elsewhere,
}
import ../rules/episode { Marker, Scene }
import ../rules/helpers { Plan, marker, one_episode, scene, season_of, timed }
import ../rules/season { Season }

with test_tabs

data Video { name: Text, mime_type: Text, bytes: List<u8> }

// A <video> plays a WAV file too, which is much easier to make. This one is silent.
fn recording(seconds: Int) -> Video {
  size = u32(seconds * 8000)
  var bytes = concat(["RIFF"])
  bytes.put_le32(size + 36)
  bytes.extend("WAVEfmt ")
  for word in [16, 0x0001_0001, 8000, 8000, 0x0008_0001] { bytes.put_le32(u32(word)) }
  bytes.extend("data")
  bytes.put_le32(size)
  bytes.grow_by(size, 128)
  Video { name: "{seconds}.wav", mime_type: "audio/wav", bytes }
}

// A real video, with a picture every five seconds. `writeVideo` in slow/chromium.mjs made it.
const minute_bytes: [u8] = embed "minute.webm"

fn real_minute() -> Video {
  Video { name: "minute.webm", mime_type: "video/webm", bytes: minute_bytes }
}

// Chooses the file in the dialog that's open, and waits for the browser to try it.
fn choose_video(tab: BrowserTab, file: Video, can_play: Bool = true) {
  tab.add_file(file.name, file.mime_type, file.bytes)
  tab.type(css(".chooser input[type=file]"), file.name)
  answer = if can_play { "Using “{file.name}”." } else { "This browser can't play “{file.name}”." }
  expect becomes_true(20s, () => tab.is_visible(answer))
}

// Gives the file to the episode that's showing.
fn attach_video(tab: BrowserTab, file: Video) {
  tab.click("Edit the episode")
  choose_video(tab, file)
  tab.click("Save")
}

fn has_video(tab: BrowserTab) -> Bool { tab.count(css(".screen video")) == 1 }

test "a video gives its episode a length and a picture, until the page is reloaded" {
  tab = open_tab("/")
  tab.click("Add an episode")
  choose_video(tab, recording(75))
  expect tab.value("Length") == "01:15:00"
  tab.click("Add")
  expect has_video(tab) and not tab.is_visible("Attach a video…")
  open_episode(tab, 1)
  expect tab.count(css("video")) == 0
  tab.reload()
  open_episode(tab, 7)
  expect tab.is_visible("Attach a video…")
}

test "a file that can't be played is refused" {
  tab = open_tab("/")
  tab.click("Add an episode")
  choose_video(tab, Video { ..recording(1), bytes: "These are only words.".bytes }, can_play: false)
  expect tab.value("Length") == ""
}

// Two episodes, with videos of 60 and 50 seconds. The first has these markers, and is showing.
fn two_with_videos(markers: [Marker]) -> BrowserTab {
  tab = open_season(season_of([Plan { length: 1440, markers }, Plan { length: 1200 }]))
  for (number, seconds) in [(2, 50), (1, 60)] {
    open_episode(tab, number)
    attach_video(tab, recording(seconds))
  }

  wait_for_video(tab)
  tab.set_frame_rate(4)
  tab
}

fn wait_for_video(tab: BrowserTab) {
  expect becomes_true(20s, () => tab.attribute(css(".screen"), "aria-busy") != "true")
}

// What the video on the viewer's screen said when it was last steered.
fn video(tab: BrowserTab, property: Str) -> Int? {
  tab.attribute(css(".screen video"), "data-{property}")?.to_int()
}

// The page's clock is simulated and the video's is real, so the two are always pulling apart.
fn is_in_step(tab: BrowserTab, speed: Int = 1) -> Bool {
  video(tab, "speed") == speed
    and video(tab, "frame") is some(frame)
    and (frame - playhead(tab)).abs() <= 10 * speed
}

test "a paused video shows the very frame at the playhead" {
  set_time_limit(2m)
  tab = two_with_videos([marker(:titles, 0, 241)])
  tab.click("Skip intro")
  wait_for_video(tab)
  expect (video(tab, "frame"), video(tab, "speed")) == (241, 0)
  tab.click("Back one frame")
  expect video(tab, "frame") == 240
}

test "a video keeps in step through a skip, and the next episode's takes over" {
  set_time_limit(2m)
  tab = two_with_videos([marker(:titles, 48, 720), marker(:credits, 1200, 1440)])
  tab.click("3rd+")
  tab.click("Play")
  expect becomes_true(15s, () => playhead(tab) >= 720)
  expect (playhead(tab), video(tab, "frame")) == (720, 720)
  expect becomes_true(15s, () => is_in_step(tab) and video(tab, "seconds") == 60)
  expect becomes_true(90s, () => current_episode(tab) == "Two")
  expect becomes_true(10s, () => is_in_step(tab) and video(tab, "seconds") == 50)
  tab.click("4×")
  wait(2s)
  expect becomes_true(5s, () => is_in_step(tab, speed: 4))
  tab.click("Pause")
  wait_for_video(tab)
  expect (video(tab, "frame"), video(tab, "speed")) == (playhead(tab), 0)
}

test "a playing video takes even a skip that's shorter than it may stray" {
  set_time_limit(2m)
  tab = two_with_videos([marker(:titles, 0, 150)])
  tab.click("16×")
  tab.set_frame_rate(1)
  tab.click("Play")
  tab.click("Skip intro")
  expect (playhead(tab), video(tab, "frame")) == (150, 150)
}

test "a playing video takes an automatic skip of a few frames" {
  set_time_limit(2m)
  tab = two_with_videos([marker(:titles, 0, 4)])
  tab.click("3rd+")
  tab.click("16×")
  tab.click("Play")
  expect becomes_true(2s, () => playhead(tab) == 4)
  expect video(tab, "frame") == 4
}

// A WAV file is never slow, so this plays the part of a video that is, between two of its events.
fn check_waits_between(begins: Str, ends: Str) {
  tab = two_with_videos([marker(:titles, 0, 240)])
  tab.click("Skip intro")
  wait_for_video(tab)
  tab.fire_event(css(".screen video"), begins)
  tab.click("Play")
  wait(2s)
  expect playhead(tab) == 240
  tab.fire_event(css(".screen video"), ends)
  expect becomes_true(10s, () => playhead(tab) > 240) and playhead(tab) <= 246
}

test "the story after a skip isn't passed while the video is still looking for it" {
  set_time_limit(2m)
  check_waits_between("seeking", "seeked")
}

test "the preview waits out every delay of a video's, and goes on if the video breaks" {
  set_time_limit(2m)
  (begins, ends) =
    [("loadstart", "loadeddata"), ("loadstart", "error"), ("seeking", "error")][each(0..3)]
  check_waits_between(begins, ends)
}

const waiting = "Waiting for the video…"
const unreadable = "This video can't be read, and has to be chosen again."

// A video that's hidden is only see-through, which a tab can't tell. slow/videos.mjs looks at that.
fn has_picture(tab: BrowserTab, place: Str = ".screen video") -> Bool {
  tab.count(css("{place}:not(.late)")) == 1
}

test "a frame that doesn't come takes the old picture away, and the screen says why" {
  set_time_limit(2m)
  tab = two_with_videos([])
  tab.fire_event(css(".screen video"), "seeking")
  wait(1s)
  expect has_picture(tab) and not tab.is_visible(waiting)
  wait(1s)
  expect not has_picture(tab) and tab.is_visible(waiting)
  tab.fire_event(css(".screen video"), "seeked")
  expect has_picture(tab) and not tab.is_visible(waiting)
}

test "once the browser gives up on a file, the page works without it until it's chosen again" {
  set_time_limit(2m)
  tab = two_with_videos([marker(:titles, 0, 240)])
  tab.click("Skip intro")
  wait_for_video(tab)
  tab.fire_event(css(".screen video"), "seeking")
  wait(30s)
  tab.fire_event(css(".screen video"), "error")
  expect tab.is_visible(unreadable) and not tab.is_visible(waiting) and tab.count(css("video")) == 0
  expect tab.texts(css(".screen .slate")) == ["00:10:00"]
  tab.click("Add story at the playhead")
  expect markers(tab) == ["Titles 0:00–0:10", "Story 0:10–0:20"]

  open_episode(tab, 2)
  expect has_video(tab) and not tab.is_visible(unreadable)
  open_episode(tab, 1)
  tab.click("Skip intro")
  tab.click("Attach a video…")
  choose_video(tab, recording(60))
  tab.click("Save")
  expect has_video(tab)
  wait_for_video(tab)
  expect has_picture(tab) and video(tab, "frame") == 240
  expect not tab.is_visible(unreadable) and not tab.is_visible(waiting)
}

test "wherever a video shows, no wait leaves its picture for over two seconds" {
  set_time_limit(2m)
  place = each(".screen video", ".edge-field:nth-child(2) video", ".filmstrip video:first-child")
  tab = two_with_videos([marker(:titles, 0, 240)])
  tab.press_in("Titles 0:00–0:10", "enter")

  // By then, a video that's still loading has been hidden, and so is waited for below.
  wait(2s)
  for (begins, ends) in [("seeking", "seeked"), ("loadstart", "loadeddata"), ("seeking", "error")] {
    expect becomes_true(20s, () => has_picture(tab, place: place))

    // Asking again and again, as a held key does, mustn't put it off.
    for _ in 0..8 {
      tab.fire_event(css(place), begins)
      wait(250ms)
    }

    expect not has_picture(tab, place: place)
    tab.fire_event(css(place), ends)
  }

  expect tab.is_visible(unreadable) and tab.count(css("video")) == 0
}

test "a file that's cut to its first half can't be read, and the whole file can" {
  set_time_limit(2m)
  is_cut = each(true, false)
  var file = real_minute()
  if is_cut { file.bytes.truncate(file.bytes.size / 2) }
  tab = open_season(season_of([Plan { length: 1440, markers: [marker(:titles, 0, 1400)] }]))
  attach_video(tab, file)
  tab.click("Skip intro")
  wait_for_video(tab)
  expect becomes_true(20s, () => tab.is_visible(unreadable)) == is_cut
  expect has_picture(tab) == not is_cut
}

// A minute whose log has `count` scenes of `length` frames, which start `spacing` frames apart.
fn logged_minute(count: Size, length: Int, spacing: Int) -> Season {
  scenes = List.filled_by(count, i => Scene {
    kind: :story,
    span: marker(:story, i * spacing, i * spacing + length).span,
    name: "Scene {i}",
    has_artwork: false,
  })

  Season("Show", "One", 1440, scenes: scenes)
}

test "a long log's filmstrip has a few videos, and names its scenes once they're wide enough" {
  set_time_limit(2m)
  tab = open_season(logged_minute(120, 12, 12))
  attach_video(tab, real_minute())
  expect tab.count(css(".filmstrip video")) == 11
  for _ in 0..2 { tab.click("Zoom in") }
  expect tab.count(css(".filmstrip video")) == 11
  expect tab.texts(css(".clip > span"))[..3] == ["Scene 0", "Scene 1", "Scene 2"]
}

test "the filmstrip has pictures for each scene until there would be over 15, and then 11" {
  set_time_limit(2m)
  (count, pictures, named) =
    [(3, 9, 3), (15, 15, 15), (16, 11, 16), (100, 11, 100), (120, 11, 0)][each(0..5)]
  length = 14_400 / count
  scenes = List.filled_by(count, i => scene(:story, i * length, (i + 1) * length))
  tab = open_season(one_episode([], scenes: scenes))
  attach_video(tab, recording(600))
  expect has_video(tab)
  expect (tab.count(css(".filmstrip video")), tab.count(css(".clip > span"))) == (pictures, named)
}

test "a whole video that ends before its episode does isn't taken for one that's cut short" {
  set_time_limit(2m)
  tab = open_season(one_episode([timed(:story, "9:00", "9:10")]))
  attach_video(tab, recording(600))
  expect has_video(tab)
  tab.click("Edit the episode")
  tab.type("Length", "12:00")
  tab.click("Save")
  tab.press_in("Story 9:00–9:10", "enter")
  tab.click("Go to In")
  tab.set_frame_rate(4)
  tab.click("16×")
  tab.click("Play")
  expect becomes_true(90s, () => tab.is_visible("End of the season"))
  wait(2s)
  expect position(tab) == "12:00:00" and not tab.is_visible(unreadable)
  tab.click("Go to In")
  wait_for_video(tab)
  expect has_picture(tab) and video(tab, "frame") == 12_960 and not tab.is_visible(unreadable)
}

test "whatever the log and the zoom, the page shows footage and opens the video only a few times" {
  set_time_limit(2m)

  // Few, many, far apart, and all on top of each other, as a project file may have them.
  (count, length, spacing) =
    [(3, 480, 480), (15, 96, 96), (16, 90, 90), (72, 20, 20), (40, 1, 36), (5, 1440, 0)][each(0..6)]
  tab = open_season(logged_minute(count, length, spacing))
  attach_video(tab, real_minute())
  tab.click("Add story at the playhead")
  for _ in 0..5 {
    expect tab.count(css(".filmstrip video")) >= 1 and tab.count(css("video")) <= 18
    tab.click("Zoom in")
  }
}

test "once a video has broken, the preview doesn't wait for it" {
  set_time_limit(2m)
  tab = two_with_videos([])
  tab.fire_event(css(".screen video"), "seeking")
  tab.fire_event(css(".screen video"), "error")
  expect tab.attribute(css(".screen"), "aria-busy") != "true" and tab.count(css("video")) == 0
  tab.click("Play")
  expect becomes_true(10s, () => playhead(tab) > 0)
}

test "a video doesn't run on by itself while the tab is hidden" {
  set_time_limit(2m)
  tab = two_with_videos([marker(:titles, 480, 720)])
  tab.click("Play")
  expect becomes_true(10s, () => is_in_step(tab))
  tab.hide()
  wait(2s)
  expect video(tab, "speed") == 0
  tab.show()
  expect becomes_true(10s, () => is_in_step(tab))
}

test "Undo doesn't leave a new season's video on the old season's episode" {
  tab = open_season(Season("Show", "One", 1440))
  choose_command(tab, "New season…")
  choose_video(tab, recording(60))
  tab.click("Start the season")
  tab.click("Replace it")
  expect has_video(tab)
  tab.click("Undo")
  expect current_episode(tab) == "One" and tab.count(css("video")) == 0
}

test "an episode keeps its video when its length is corrected" {
  tab = open_season(Season("Show", "One", 1440))
  attach_video(tab, recording(60))
  expect has_video(tab)
  tab.click("Edit the episode")
  tab.type("Length", "00:59:23")
  tab.click("Save")
  expect has_video(tab)
}

test "a video shows for its own episode, and for no other that takes its place" {
  set_time_limit(2m)
  tab = open_season(Season("Show", "One", 1440))
  attach_video(tab, recording(60))
  expect has_video(tab)
  for show in ["Other show", "Show"] {
    for title in ["Other title", "One"] {
      for length in [1441, 1440] {
        save_elsewhere(tab, Season(show, title, length))
        is_its_own = (show, title, length) == ("Show", "One", 1440)
        expect current_episode(tab) == title
        expect tab.count(css(".screen video")) == if is_its_own { 1 } else { 0 }
      }
    }
  }

  tab.click("Edit the episode")
  tab.type("Episode title", "Renamed")
  tab.click("Save")
  expect has_video(tab)
  tab.click("Undo")
  expect has_video(tab)
}

test "an import leaves an episode its video, and doesn't give a new one a removed episode's" {
  set_time_limit(2m)
  tab = open_season(Season("Show", "One", 1440))
  attach_video(tab, recording(60))
  expect has_video(tab)
  tab.click("Add an episode")
  choose_video(tab, recording(60))
  tab.click("Add")
  expect has_video(tab)
  tab.click("Undo")
  file = "episode,kind,in,out,name\n1,story,0:0:0:0,0:1:0:0,Dawn\n2,story,0:0:0:0,0:1:0:0,Dusk"
  offer_log(tab, file, first_frame: none)
  tab.click("Import")
  expect current_episode(tab) == "One" and has_video(tab)
  open_episode(tab, 2)
  expect current_episode(tab) == "Untitled" and tab.count(css("video")) == 0
}
