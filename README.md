# Skip Intro Marker Editor

A web page for marking the recaps, titles, credits and story in a season, and for watching what those markers do to viewers as they skip, resume and play on. It has no server, and keeps your work in the browser. It's written in Stet, whose pages are experimental, and it has only been tried in Chromium.

    stet run --watch    # serves it at http://127.0.0.1:8080, and needs Node 22.15 or later
    stet prove          # proves the claims
    stet test           # runs the tests, some of them in Chromium
    stet release        # writes the site to site/dist

To try real videos too, which takes a few minutes, run `stet build && slow/videos.mjs site/tmp/site`.

## Using it

It opens on a made-up show that has a few mistakes in its markers. Episode 3 loses a scene that's hidden in its credits.

- **Mark.** Drag along a lane to make a marker, drag its edges to trim it, or type a timecode. Press `?` for the keys.
- **Preview.** Choose a viewer and press Play. The screen has the buttons that they'd get, and the list beside it says why. "Leave and resume" shows where they'd come back.
- **Check.** The checks list lost story, unmarked and incomplete recaps, and useless buttons, and can mend most with a click.
- **Copy.** "Copy markers…" measures each marker from the start or the end, and shows what each episode would become. An episode keeps its own recap. To give it the other one, delete its own and then copy.
- **Import a scene log** from the menu under the show's name, to start the markers from it and have them checked against it. The file is described below.
- **Export** JSON for a player, CSV for a spreadsheet, one episode's skips as WebVTT, or the season's skips in whole seconds for older TVs. That file is described below.
- **Bring your own season** from the menu under the show's name. The browser keeps one season, so the page asks before it replaces any but the untouched sample. An episode can play a video from your device, which has to be chosen again after a reload.

## The scene log

It's a CSV file with a row for each scene. Its header names these columns, in any order. Letter case, other columns, blank rows and spaces around values don't matter.

| Column | What it holds |
|-|-|
| episode | The episode's number. |
| kind | recap, titles, credits or story. |
| in, out | hours:minutes:seconds:frames, all four. Out is the first frame after the scene. The dialog's "First frame" is subtracted from both. |
| name | Any text. |
| retells (optional) | Only for a recap: earlier episodes' numbers, with spaces between. Blank means that the log doesn't say. |
| title (optional) | A new episode takes its first filled one, or else "Untitled". |

- Rows may come in any order and leave gaps. Each episode in the file gets its scenes in place of its log. Numbers that follow on from the last episode add episodes, each lasting until its latest out.
- A new episode's last scene to play can't be a recap or titles. Log that episode to its end, or first add it with its length. A log can't say that it's unfinished, so one that stops after story or credits is taken as complete. An existing episode's log may stop anywhere.
- Importing never changes the markers of an episode that has any, or an existing episode's title or length. One Undo takes it all back.
- One bad row refuses the whole file, which then changes nothing. The dialog names every bad row and says why: a value that breaks the table above, a scene with no frames, one outside its episode, two that share a frame, a number that would leave an episode missing, or a recap or titles that a new episode would end on. That last is only named once all of the episode's rows have usable times.
- "Mark unmarked episodes from the log" affects only the file's episodes that have no markers at all. Each run of touching scenes of one kind becomes one marker, story included. A recap marker covers everything that its scenes retell, or nothing if any of them doesn't say. Such an episode then has no lost story, and no unmarked or incomplete recap.

## Whole seconds

The file has `show` and `episodes`, and each episode has `number`, `title`, `seconds` and `skips`. The skips are in order, with the same fields as in the JSON. Only their `start` and `end` differ.

- Lengths, starts and ends go to the nearest second, and half a second goes up. A skip that ends the episode ends at its `seconds`.
- A start or an end goes to the next second inside its skip instead, where the nearest would:
  - take in a frame that's marked as story (rule 1), or logged as story. Logged story that the markers already lose stays in the skip, and the checks report it;
  - take in a frame of a recap, for an automatic skip or a countdown whose `has_seen` doesn't vouch for that recap. That goes by its marker (rule 2) and by what the log says it retells (rule 8);
  - make two skips touch, so that one lands inside the other (rule 3). If the later one's start was rounded down, that moves, and otherwise the earlier one's end does. So the sample's episode 4 has skips from 0 to 29 and from 30 to 72.
- So every time is a whole number, less than a second from the time that it stands for. Every skip has some length, and lies within its episode's `seconds`.
- A skip that's left with no length is left out, and that tab names each such episode once.
- The preview and the checks work in frames. Exporting changes nothing in the season.

## Several tabs

- A change is made to the season as it was last saved, even by a tab that hasn't yet heard of that save. No edit silently undoes what another tab has saved.
- Where two tabs' work can't both be kept, the saved work wins, and the other tab says that its own was dropped. That stays on the screen until it's dismissed. It happens when both change one marker, title, length or log, when the episode or the season has gone, or when a fix's finding is no longer true. It goes for a dialog or a drag that was begun before the other tab saved, too.
- A tab keeps the changes that it couldn't save, and saves them with its next change that fits. If another tab saves first, they're all dropped, and it says so.
- A browser has no lock on its storage, so of two saves within a few milliseconds, one can still be lost.

## The rules, and what's proved

These are proved for any markers, however they overlap and in whatever order. The claims are in site/src/rules.

1. **No skip jumps over a frame that's marked as story.** That covers a button, an automatic skip, the countdown to the next episode, and resuming (skips.stet, sitting.stet).
2. **A recap is skipped automatically only for a viewer who has seen every episode that it covers.** That holds when it touches the titles or lies in the credits too. A recap that names no episodes is never skipped automatically (offers.stet, sitting.stet).
3. **Skippable ranges that touch or overlap make one skip,** unless story lies between them. From any frame in it, its button goes to its very end, which is never inside another skip of that episode. A frame is in a skip just when it's marked as skippable, and not as story (skips.stet, sitting.stet).
4. **Copying never removes, moves or resizes a recap that an episode already has, or changes what it covers** (copying.stet).
5. **A recap that arrives by copying covers nothing,** so it's never skipped automatically until someone says what it covers (copying.stet, with rule 2).
6. **Importing never changes the markers of an episode that has any, or an existing episode's title or length** (importing.stet).
7. **An episode that's just been marked from its log has no lost story, and no unmarked or incomplete recap** (importing.stet).
8. **Where the checks find no problem, a logged recap is only skipped automatically for someone who has seen every episode that the log says it retells.** That goes for any part of it, and for a countdown too (checks.stet).

The rules have these limits:

- **They go by the markers and the log, and not by the picture.** Story that nobody has marked can be lost, and a recap that's only marked as titles is skipped as titles. The checks find both, but only in frames that a scene log reaches. Where the log doesn't say what a recap retells, nothing checks what its marker covers.
- **"Seen" doesn't mean watched in full.** An episode counts once the viewer moves on from it.
- **In whole seconds,** rules 1, 2 and 8 hold for every skip, and no skip lands inside another. The rest of rule 3 holds only to within the rounding. Rounding adds no frame of marked or logged story to a skip, but it can add up to half a second of any other frames at each end. An episode's `seconds` can also be up to 11 frames short, even if those are marked as story.

### What else is proved, and where tests take over

**What a viewer is offered** (offers.stet, viewer.stet, sitting.stet)

- The viewer's list and lane get each of the episode's skips once, in order. The screen gets the same offer, unless its countdown was called off.
- A skip is automatic just when the decisions below say so. One that reaches the end counts down just when autoplay is on, there's a next episode, and the viewer has seen what its recaps cover.
- Each persona starts with just the episodes that they should have seen. Playing, pressing and resuming add only the episode that they move on from.
- *Only tested:* the words of labels and reasons, apart from which button says "Next episode".

**Playing** (sitting.stet, state/preview.stet)

- The preview moves forward, and at any speed never runs past the start of a skip.
- It takes every automatic skip. Its only other jump is to the next episode, from a countdown or the very end. Resuming goes forward only from those two places.
- Left to play, it never presses a button, seeks, resumes, or chooses an episode or a viewer. That proof rests on Stet's experimental model of a page.
- *Only tested:* how long the countdown lasts, and how far resuming goes back.

**The JSON and the WebVTT** (exports.stet)

- The JSON reads back with every episode and marker, and with each skip once and in order.
- None of its skips holds marked story, and a skip's `has_seen` has every episode that its recaps cover. A player that follows `automatic` jumps for the same viewers as the preview.
- For the WebVTT, a skip's ends are rounded inward, by under a millisecond.
- *Only tested:* the JSON's titles and the names of its fields, the rest of the WebVTT, and all of the CSV.

**Whole seconds** (whole_seconds.stet)

- The file reads back with the show and every episode, whose length is at the nearest second.
- Each skip is one of the JSON's, with only its start and end changed, each by under a second. No skip of two seconds or more is left out.
- No skip has a frame of marked story, or a frame of logged story that the JSON's skips don't have.
- A start or an end is at the nearest second, unless that would take in story or a recap as described above, or is another skip's nearest too. That other skip may be one that's left out.
- The skips are in order, never touch, have some length and lie within `seconds`. One that ends the episode ends there.
- *Only tested:* which shorter skips are left out, which of two skips gives way, the line that names the episodes, and the names of the fields. So is that exporting changes nothing, and that the other three formats have the same text as before.

**Copying** (copying.stet)

- Each copy keeps its length and its distance from the chosen end, and nothing but the copies is added.
- A copy is left out just when it doesn't fit, or is a recap that would share a frame with one of the episode's own. The result says which.
- A marker is only removed for a copy of its own kind that overlaps it, and story and recaps never are.
- Copying never makes a frame of a recap count as seen for someone who'd have been shown it.
- *Only tested:* that overlapped titles and credits are removed, that the dialog shows the result, and that it copies onto the episodes as they were last saved.

**Importing** (importing.stet, scene_log.stet)

- In a file that's accepted, no new episode's log ends on a recap or titles.
- Each episode in the file gets just the scenes that were read for it, and the other episodes are untouched. A new one has the title that was read, and ends at its latest out.
- An unmarked episode is marked just when that's asked for. Its markers then have just the frames that are logged as their kind. A recap covers just what its scenes retell, or nothing if one doesn't say.
- *Only tested:* the rest of reading the file (sheet.stet, scene_log.stet), including which rows are bad, that a good file is accepted, and that a refused one changes nothing. So is that a run of scenes becomes one marker, that the dialog shows the result, and that it imports into the season as it was last saved.

**The checks** (checks.stet)

- They list all logged story that's in a skip, and every unmarked or incomplete recap, as the decisions below define those. Each of these findings is true, and an incomplete recap's names just the missing episodes.
- If they find no problem, a logged recap is only skipped automatically for someone who has seen what its marker covers.
- They list every skip that lands too early in a logged recap, titles or credits.
- An episode counts as checked just when its log reaches every skipped frame.
- *Only tested:* the total of lost story, the order of the findings, that an incomplete recap is listed only once, and finding the other useless buttons and the notes.

**The fixes** (fixes.stet)

- A fix adds, changes or removes one marker. It changes what's skipped only in its finding's frames or lost scene, and puts those right.
- It keeps every story marker, and loses no more logged story.
- "Cover what the log says" adds just the missing episodes.
- If a fix makes a skipped recap count as seen for more viewers, those have seen every earlier episode.
- A fix only skips more of a logged recap if that skip has a recap marker which was already on the recap.
- *Only tested:* that a fix is offered at all.

**Edits** (episode.stet, season.stet)

- No marker or scene runs past the end of its episode, or covers or retells anything but earlier episodes.
- Changing or removing one marker, or changing one episode, leaves the others as they were.
- *Only tested:* that the page asks to change the right marker.

**Two tabs** (merging.stet)

- When an edit to an episode is put together with another tab's, the result has both tabs' changes to its title, length, log and markers, and no others. That it has the other tab's is checked on every call, and an edit that fails the check is dropped.
- *Only tested:* which edits are dropped, that the page says so, and all that follows a failed save. state/two_tabs.tests tries each kind of edit against each kind of change in another tab.

**Checked at run time:** every change is checked for undoing another tab's work that this one hadn't shown. A saved season or a project file is refused if a marker or a scene doesn't fit its episode, or the episodes aren't numbered in order. An import checks again that the scenes which were read fit their episodes. The `require` lines, such as that an episode exists, are guards wherever they aren't proved.

**Also only tested:** timecodes, and all else that the page draws and does, including dragging, Undo and saving. No claim says that the page hands the rules the right viewer and episode, or draws one button for each skip. So state/preview.tests compares the list, the lane, the buttons and the seconds that are played with a slow model.

An attached video is tested in Chromium: paused, through a skip, into the next episode, at speed, while it's slow to load or seek, and in a hidden tab. So are the screen, the stills and the filmstrip when it's late or unreadable. Most of those tests play a silent WAV file and read back what the `<video>` reports, so they don't see its picture. slow/videos.mjs does, in real time, with files that are renamed, deleted and cut short, and it times a 45-minute video with logs of up to 800 scenes.

## Decisions and limits

- Every episode has 24 frames to a second, even if its video has another rate. A timecode is minutes, seconds and frames. Out is the first frame after a marker.
- Unmarked frames are never skipped, apart from up to half a second at each end of a skip in whole seconds. So "Next episode" is only offered by a skip that reaches the very end, and it counts down for eight seconds.
- With autoplay on, a recap that's been seen is skipped from the second episode in a row, and titles from the third. A skip is automatic only if all of it would be. Credits that stop before the end always ask.
- Resuming goes back five seconds and starts a new sitting. It moves on to the next episode only from a countdown or the very end.
- An episode counts as seen once the viewer moves on from it, even after scrubbing. Scrubbing is how an editor gets through a preview, and isn't something that the viewer did. Choosing an episode from the list starts the persona over.
- Since marked story can't be lost, *lost story* means story that nobody has marked. It's found by comparing the skips with the episode's scene log. The sample has one, and others are imported or come in a project file, but the page can't edit a scene. If a skip takes in frames that no log reaches, the page says that the loss is unknown, apart from any that it has found, and an episode with no problem says "Unchecked" in place of its tick. Export names those episodes, and the ones without markers. It says that the checks found nothing wrong only when it names none.
- A logged recap is *unmarked* if a skip takes frames from it, and no recap marker lies on any of them. So one that's only marked as titles is a finding. Its fix adds a recap that covers nothing, which always asks.
- A recap marker is *incomplete* if it covers some episodes, but shares a skipped frame with a logged recap that retells another. Each such marker is one finding, and its fix adds just the missing episodes. So where the checks find no problem, nobody automatically skips any of a logged recap without having seen everything that it retells. Skips still go by the markers alone, and where the log doesn't say what a recap retells, the marker's list is the editor's word.
- A season that was saved before scenes said what they retell has no incomplete recap. That includes a saved copy of the sample, until it's restored.
- With no video, an imported scene shows its name and kind. The checks and the viewer's list call a scene with a blank name "an unnamed scene".
- A scene log has to be UTF-8 with commas between its values. Its times, and "First frame", need all four parts and go up to 24 hours.
- A row of the log is blank if only other columns are filled, and a cell past the header's last column counts as one of those. Blank rows under the header count in the rows' numbers, as in a spreadsheet. A header that has one of the log's columns twice is refused, and nothing after a quote that's never closed can be read.
- A new episode's title is the first that's filled in the file's order, and not in the order that its scenes play.
- "Has seen" shows up to four rows, and "Covers episodes" one in a wide window. That's at least 24 episodes at 1440 by 900. Past that, they scroll.
- A button is *useless* if its skip is under five seconds, if it lands under three seconds before another skip or the end with no story between, or if it lands partway through a logged recap, titles or credits, with over two seconds still to go before any story or skip. Scenes of one kind that follow each other count as one.
- A fix extends a skip over a logged recap only if a recap marker is on that very scene, just before the gap or just after it. Otherwise nothing says what the scene retells, so that finding has no one-click fix.
- On a phone, the copy dialog's table has no headings, so the box that ticks every episode says "All episodes".
- Copied titles and credits replace the markers of their own kind that they overlap. Copied story is only added.
- A copied recap is left out if it would share even one frame with a recap that the episode had before the copy, and the row says "Keeps its own recap." Each is judged by itself, where it would come to lie, and one that only touches is added. One that would hang over an end counts as having no room, even if the rest of it lies on a recap, since deleting that recap wouldn't let it in.
- In the JSON, a skip without `automatic` is a button for everyone. One that has it and `ends_episode` is a countdown. The CSV has the markers as they were drawn, so a player should use the JSON.
- An attached video is on the very frame while it's paused, and takes every jump. The preview waits while it loads or seeks. While it plays, it's put back once it has strayed by 0.4 seconds, times the speed, so a video that can't keep up at speed can leave that much unshown. It stops when the preview does, as in a hidden tab.
- A video that's waiting or unreadable never leaves another time's picture showing for over two seconds. When a frame hasn't come in a second and a half, the old picture is hidden, on the screen, in a still or in the filmstrip. The screen then says that it's waiting for the video.
- Once the browser gives up on a file, which takes Chromium about 30 seconds after a rename, the screen says that it can't be read and has to be chosen again. Until it is, the episode works as if it had no video.
- A file that's cut short is treated the same way, as soon as the screen, a still or the filmstrip goes past the cut, which is usually at once. The page can't tell a file that has lost under ten seconds from one whose sound outlasts its pictures, so there it may show a picture from up to ten seconds earlier. A whole file whose sound goes on for longer than that looks cut short at its end.
- With a video, the filmstrip has at most 15 pictures. Where a picture for each scene in view would come to more, it has 11 evenly spaced ones, and draws the scenes over them once they're a hundredth of its width.
- A video belongs to an episode's show, number, title and length, and follows an edit that's made in the same tab. Two episodes that are alike in all four aren't told apart after an Undo or another tab's change.
- The season is kept in the browser's own storage. A browser that's killed can lose its last minute of saves, so a project file is the way to keep a season safe.
- Only the last episode can be removed, so that the numbers in recaps keep their meaning.

## Known faults

- With 23.976 fps footage, the exported times drift from the log's frames.
- Choosing a video fills in Length, which can turn "Next episode" into "Skip credits".
- With no log, copied credits can swallow the gap between two of an episode's own.
- A lone `"` as the name in two rows of a log joins the rows between.
- Adding a third episode in another tab can move this tab to it, and drop what's being typed.
- On a phone, a long show's name pushes Export off the screen.
- While the Kind list has the focus, Left and C change the marker's kind.
- Undo after replacing a season doesn't bring back its videos.
- A saved season that can't be read gives way to the sample at the first edit.
- File names drop letters outside ASCII.

## The code

site/src/rules has plain functions and their claims, site/src/state has the vars, and site/src/views has what's drawn. Each file's tests and styles are beside it.

It uses Stet's look, icons, dialogs, toasts, tabs, popover, tooltips, shortcuts, range slider, file button, data table, code view and undo. These parts were left:

- extra/zoomable scales a picture both ways, where a timeline has to zoom only in time, and redraw its ruler and filmstrip.
- extra/panes has a divider that could be a trim handle, but it reports only pixels. Snapping needs the timeline's width and the Alt key. The panels themselves rearrange by the window's width, and aren't resized.
- The combobox's MultiSelect could choose what a recap covers, but a row of numbered toggles shows every episode at once, in less room.
