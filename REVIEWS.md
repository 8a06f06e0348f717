# Reviews

## 2027-01-08, at 63bc899

I drove the built page in headless Chromium, on 4 cores with no GPU. Times are minutes, seconds and frames.

### Bugs, worst first

1. **Attaching a video to an episode with a long scene log freezes the page.**
   - Input: a 45:00 episode, and an imported log that cuts it into 400 equal scenes, as a log with a row for each shot would. Then Edit the episode, choose a 45-minute 360p WebM, and Save.
   - Right: the video shows within a second or two, as it does with a log of 3 scenes. The README sets no limit on scenes, and without a video, 24 episodes of 800 scenes respond in under 2 s.
   - Seen: within seconds the tab stopped answering, and hadn't come back when I gave up after two minutes. With 500 and 800 scenes I waited three. Shorter logs are slow too. With a 1080p video, "Zoom in", "Whole" and "Forward one frame" took 0.7 s in all with 3 scenes, 7 s with 60, 21 s with 150 and 32 s with 300. At 150 scenes the tab used 5.9 GB.

2. **Adding a third episode in one tab moves another tab to it, and throws away what's being typed there.**
   - Input: make a season of two episodes, and reload. In that tab, which shows episode 1, open Edit the episode and type the title "The Wreck". In a second tab, add an episode.
   - Right: the first tab stays on episode 1 with its typed title. Nobody chose another episode there, and an import that adds episodes leaves the preview where it is.
   - Seen: the first tab went to episode 3. Its open dialog became episode 3's, with the title "Untitled". It also moves with no dialog open, just after a marker has been added to episode 1.

3. **In whole seconds, a skip gives way to one that isn't in the file.** This is small, and needs a very short skip close between two others.
   - Input: a 10:00 episode with no log, and titles at 00:00:00–00:30:00, 00:30:06–00:30:20 and 00:31:04–01:10:00. Export "Whole seconds".
   - Right: 0–30 and 31–70, with the middle one left out. The ticket asks for the nearest second. The README's exception is for a skip that would land inside another, and none would.
   - Seen: 0–30 and 32–70. About 10 of 3,400 random skips were off the nearest second with nothing in the file to account for it.

### For the owner to decide

I saw each of these. They may be deliberate, but could hurt someone.

- **Whole seconds can skip logged story under an all-clear.** Log story on both sides of titles at 00:30:11–01:10:12, and mark only the titles. The file skips 30–71, which takes 23 frames of that story, and the same tab says "The checks found nothing wrong." It's the README's second open question.
- **`seconds` can stop short of marked story.** An episode of 10:00:11 has credits up to 10:00:00, and then story. Its `seconds` is 600, and its skip lands on 600. A TV that takes that as the end never shows those 11 frames.
- **With no log, copying can swallow a hidden scene without a warning.** Copy credits at 9:00–10:00 onto an episode with credits at 9:00–9:20 and 9:40–10:00. The 20 s between them become skippable, and the row only says "Adds 1. Removes 2." The import dialog says when skips are unchecked, and this one doesn't.
- **Ditto marks in a hand-written log swallow rows.** If two rows have a lone `"` as their name, everything between the two is read as one name, as CSV has it. A log of four scenes came in as two, without its story after the credits, and its Problems said "None."
- **A recap gets its tick when the log doesn't say what it retells,** whichever episodes its marker covers. Nothing on the page says that the list is unchecked.
- **Skipping most of an episode by scrubbing counts as seeing it.** A newcomer who goes straight to episode 1's credits and presses "Next episode" is treated as knowing episode 2's recap.
- **A tab that couldn't save later overwrites another tab's work.** With the storage full, tab A adds a marker and says that it couldn't save. Tab B deletes the titles, which is saved. A's next change that fits brings the titles back, and nothing says so.
- **File names drop letters outside ASCII.** "Été à Noël" downloads as `t-no-l-seconds.json`.

### Tried, with nothing wrong

- The JSON and whole seconds for 1,800 random episodes with odd titles, against a model that goes frame by frame. No skip took marked story or an unseen recap, touched another, or moved by a second. The "left out" line was right, and exporting changed nothing.
- Importing 24 episodes of 60 and of 800 scenes, and then dragging, undoing, playing, copying to all, exporting and reloading. Logs with a byte order mark, accents, and stray or unclosed quotes.
- Copying twice, removing an episode and undoing that, and replacing a season and getting it back by Undo and from a project file. One that was cut short changed nothing.
- Typing a time and then clicking each of 16 other things, keys behind dialogs, and Export and Copy at 390 by 844.
- A real 1080p video through an automatic skip, and at 16×. It landed on the story's first frame, and made no other jump of over a second.

## 2027-01-08, a second look, at ecb168b

I drove the built page in headless Chromium, and looked where the review above didn't. Its three bugs haven't been worked on, and I didn't try them again. My videos were WebM files with each frame's number drawn in its picture, so I could tell which frame was really showing.

### Bugs, worst first

1. **When a video's file can no longer be read, the preview shows a wrong frame under the right timecode, and says nothing.**
   - Input: attach a 10:00 video, and go to 09:00:00. Rename the file on disk, or save another over it. Go to 01:10:00, and press Play.
   - Right: the frame at 01:10:00, or else words that say that the video can't be read and has to be chosen again. The README says that a paused video is on the very frame, and an editor sets In and Out by that picture.
   - Seen: the screen kept the picture from 09:00:00 while it read 01:10:00. After the rename, Play did nothing for about 30 s, and then the clock ran on under that same picture. There was no message or sign of waiting. Choosing the file again put it right.
   - A file that's cut short does the same. The first half of that WebM is accepted as 10:00 long. Go to 01:10:00 and then to 09:00:00, and the picture is still the one from 01:10:00.

2. **On a phone, an ordinary show's name pushes Export off the screen.** This is small, since a sideways swipe reaches it.
   - Input: a season called "Only Murders in the Building", at 390 by 844 with touch emulated.
   - Right: the page fits the screen, as it does for "Low Water". The ticket asks for Export to be usable at this size.
   - Seen: the page is 486 pixels wide. Export starts at 412, so none of it shows, and Help is cut in half. Export's dialog then opens off center, with its right side and part of Download outside the screen. Even the sample's name makes the page 405 wide.

### For the owner to decide

I saw each of these. They may be deliberate, but could hurt someone.

- **With 23.976 fps footage, exported times drift from the log's frames.** In a 45-minute episode, log story up to 43:00:00 and mark credits from there. With such a video attached, 43:00:00 shows a frame that's 62 before the one that the log counts to. The WebVTT and whole seconds start the skip there, 2.6 s before the story ends, under "The checks found nothing wrong." The README says that every episode is 24 fps, but the page doesn't say so when it's given such a video.
- **A log that stops early makes a short episode, whose titles become a countdown.** Import a new episode 2 with just a cold open and titles at 0:30–1:10, beside episodes of 45:00. It's 1:10 long, and the JSON sends every viewer with autoplay on to episode 3 from its titles. The dialog shows that length, but its Problems say "None.", and Export gives the all-clear.
- **Choosing a video can change the exported skips.** It fills in Length. A video of 10:05 on a 10:00 episode turns the "Next episode" countdown into a "Skip credits" button, and the checks still find nothing wrong. The video has to be chosen again after each reload, and fills in Length each time.
- **The editor's keys can turn story into credits.** While the Kind list has the focus, even after Escape has closed it, Left ("Back a frame") and C ("Add credits") change the selected story marker to credits. That's how a browser's list works, and Undo takes it back, but with no log nothing reports the lost scene.
- **Undo after replacing a season doesn't bring back its videos,** though the page says "Undo brings back what was here."
- **A saved season that can't be read gives way to the sample at the first edit,** and the warning goes. Its text is kept in the browser under `season.unread`, but the page doesn't say so or offer it. I had to damage the storage by hand to see this.

### Tried, with nothing wrong

- About 12,500 random clicks, keys, typed times and drags, on the sample and on project seasons with overlapping scenes and episodes from one frame to 24 hours. The page logged no error, and the lanes matched what was saved at each spot check.
- A tab that was frozen, or left and reached by Back, while another tab edited the same episode. Both edits were kept.
- Space after clicking each of 13 controls, typing a time while playing, refused times, letting go of a drag outside the timeline, a right click during one, and scrolling by touch from a marker.
- Logs with CR line ends, in UTF-16 or Latin-1, pasted in twice, with huge numbers, and with quotes, line breaks or HTML in names. Exports opened as project files were refused. Titles that look like formulas are made safe in the CSV.
- Seasons of 260 and 1,100 episodes, and 200 markers in each of 12. Editing, copying to all and exporting each took under half a second.
- A video through a countdown into the next episode's video, one that's shorter than its episode, and one whose episode is renamed, with Undo and Redo.
- Exporting 26 episodes at 844 by 390, 768 by 1024, 1100 by 720 and 1280 by 640.
