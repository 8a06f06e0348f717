# Reviews

## 2027-01-08, at 63bc899

I drove the built page in headless Chromium, on 4 cores with no GPU. Times are minutes, seconds and frames.

### Bugs, worst first

1. **Attaching a video to an episode with a long scene log freezes the page.**
   - Input: a 45:00 episode, and an imported log that cuts it into 400 equal scenes, as a log with a row for each shot would. Then Edit the episode, choose a 45-minute 360p WebM, and Save.
   - Right: the video shows within a second or two, as it does with a log of 3 scenes. The README sets no limit on scenes, and without a video, 24 episodes of 800 scenes respond in under 2 s.
   - Seen: within seconds the tab stopped answering, and hadn't come back when I gave up after two minutes. With 500 and 800 scenes I waited three. Shorter logs are slow too. With a 1080p video, "Zoom in", "Whole" and "Forward one frame" took 0.7 s in all with 3 scenes, 7 s with 60, 21 s with 150 and 32 s with 300. At 150 scenes the tab used 5.9 GB.

2. **Adding a third episode in one tab moves another tab to it, and throws away what's being typed there.**
   - Input: make a season of two episodes, and reload. In that tab, which shows episode 1, open Edit the episode and type the title "The Wreck". In a second tab, add an episode.
   - Right: the first tab stays on episode 1 with its typed title. Nobody chose another episode there, and an import that adds episodes leaves the preview where it is.
   - Seen: the first tab went to episode 3. Its open dialog became episode 3's, with the title "Untitled". It also moves with no dialog open, just after a marker has been added to episode 1.

3. **In whole seconds, a skip gives way to one that isn't in the file.** This is small, and needs a very short skip close between two others.
   - Input: a 10:00 episode with no log, and titles at 00:00:00–00:30:00, 00:30:06–00:30:20 and 00:31:04–01:10:00. Export "Whole seconds".
   - Right: 0–30 and 31–70, with the middle one left out. The ticket asks for the nearest second. The README's exception is for a skip that would land inside another, and none would.
   - Seen: 0–30 and 32–70. About 10 of 3,400 random skips were off the nearest second with nothing in the file to account for it.

### For the owner to decide

I saw each of these. They may be deliberate, but could hurt someone.

- **Whole seconds can skip logged story under an all-clear.** Log story on both sides of titles at 00:30:11–01:10:12, and mark only the titles. The file skips 30–71, which takes 23 frames of that story, and the same tab says "The checks found nothing wrong." It's the README's second open question.
- **`seconds` can stop short of marked story.** An episode of 10:00:11 has credits up to 10:00:00, and then story. Its `seconds` is 600, and its skip lands on 600. A TV that takes that as the end never shows those 11 frames.
- **With no log, copying can swallow a hidden scene without a warning.** Copy credits at 9:00–10:00 onto an episode with credits at 9:00–9:20 and 9:40–10:00. The 20 s between them become skippable, and the row only says "Adds 1. Removes 2." The import dialog says when skips are unchecked, and this one doesn't.
- **Ditto marks in a hand-written log swallow rows.** If two rows have a lone `"` as their name, everything between the two is read as one name, as CSV has it. A log of four scenes came in as two, without its story after the credits, and its Problems said "None."
- **A recap gets its tick when the log doesn't say what it retells,** whichever episodes its marker covers. Nothing on the page says that the list is unchecked.
- **Skipping most of an episode by scrubbing counts as seeing it.** A newcomer who goes straight to episode 1's credits and presses "Next episode" is treated as knowing episode 2's recap.
- **A tab that couldn't save later overwrites another tab's work.** With the storage full, tab A adds a marker and says that it couldn't save. Tab B deletes the titles, which is saved. A's next change that fits brings the titles back, and nothing says so.
- **File names drop letters outside ASCII.** "Été à Noël" downloads as `t-no-l-seconds.json`.

### Tried, with nothing wrong

- The JSON and whole seconds for 1,800 random episodes with odd titles, against a model that goes frame by frame. No skip took marked story or an unseen recap, touched another, or moved by a second. The "left out" line was right, and exporting changed nothing.
- Importing 24 episodes of 60 and of 800 scenes, and then dragging, undoing, playing, copying to all, exporting and reloading. Logs with a byte order mark, accents, and stray or unclosed quotes.
- Copying twice, removing an episode and undoing that, and replacing a season and getting it back by Undo and from a project file. One that was cut short changed nothing.
- Typing a time and then clicking each of 16 other things, keys behind dialogs, and Export and Copy at 390 by 844.
- A real 1080p video through an automatic skip, and at 16×. It landed on the story's first frame, and made no other jump of over a second.
