# Skip Intro Marker Editor

This web page is for the people who decide which parts of a show may be skipped. You mark the recaps, titles, credits and story in a season, and watch what those markers do to viewers as they skip, resume and play on. The page points out lost story and useless buttons, and exports the skips for a player. It has no server, and keeps your work in the browser.

## Running it

It's written in Stet, whose pages are experimental, and it has only been tried in Chromium. With Node 22.15 or later, run this and open http://127.0.0.1:8080.

    stet run --watch

It opens on a made-up show that has a few mistakes to find. Episode 3, for one, loses a scene that's hidden in its credits.

## An example, from a scene log to the skips

A scene log lists what is really in the picture. Save this one as log.csv.

    episode,kind,in,out,name,retells
    1,story,00:00:00:00,00:10:00:00,The wreck,
    2,story,00:00:00:00,00:10:00:00,The letter,
    3,recap,00:00:00:00,00:00:30:00,Previously,1 2
    3,titles,00:00:30:00,00:01:10:00,Main titles,
    3,story,00:01:10:00,00:09:00:00,The search,
    3,credits,00:09:00:00,00:09:30:00,Credits,
    3,story,00:09:30:00,00:09:45:00,The knock,
    3,credits,00:09:45:00,00:10:00:00,Credits,

1. Open the menu under the show's name, and choose "New season…". Type a Length of 10:00, and press "Start the season".
2. From the same menu, choose "Import a scene log…". Choose log.csv, and press Import. The page adds episodes 2 and 3, and marks all three from the log.
3. Choose episode 3 in the list. The Newcomer gets a button, "Skip recap & intro". Choose "Third in a row", and that skip becomes automatic.
4. Press Export, which says "The checks found nothing wrong." Choose WebVTT, and press Download.

You get this file. The recap and the titles have become one skip, and the credits stop for the scene that's hidden in them.

    WEBVTT

    00:00:00.000 --> 00:01:10.000
    Skip recap &amp; intro

    00:09:00.000 --> 00:09:30.000
    Skip credits

    00:09:45.000 --> 00:10:00.000
    Skip credits

## What else you can do

- To make a marker, drag along a lane. To trim it, drag its edges or type a timecode. Press `?` for the keys.
- Press Play to see the buttons that the chosen viewer would get. The list beside the screen says why, and "Leave and resume" shows where they'd come back.
- The checks list what's wrong with the markers, and can mend most of it with a click.
- "Copy markers…" copies them to other episodes, and first shows what each would become.
- "Edit the episode" attaches a video from your device.

## What is proved, and what is only tested

A rule that's proved holds for any markers, however they overlap and in whatever order. One that's only tested has been tried on many cases. These eight rules are proved, and must always hold.

1. **No skip jumps over a frame that's marked as story.** That covers a button, an automatic skip, the countdown to the next episode, and resuming.
2. **A recap is skipped automatically only for a viewer who has seen every episode that it covers,** even when it touches the titles or lies in the credits. One that covers nothing is never skipped automatically.
3. **Skippable ranges that touch or overlap make one skip,** unless story lies between them. A frame is in a skip just when it's marked as skippable, and not as story. From any frame in a skip, its button goes to its very end, which is never inside another skip.
4. **Copying never removes, moves or resizes a recap that an episode already has, or changes what it covers.**
5. **A recap that arrives by copying covers nothing,** until someone says what it covers.
6. **Importing never changes the markers of an episode that has any, or an existing episode's title or length.**
7. **An episode that's just been marked from its log has no lost story, and no unmarked or incomplete recap.**
8. **Where the checks find no problem, no part of a logged recap is skipped automatically, or by a countdown, for someone who has missed an episode that the log says it retells.**

Skips go by the markers alone, and not by the picture. So story that nobody has marked can be lost, and a recap that's only marked as titles is skipped as titles. The checks find both, but only in frames that a scene log reaches.

The proofs stop at the rules. Timecodes, the words of labels and reasons, and all that the page draws and does are only tested, including dragging, Undo and saving. No claim says that the page hands the rules the right viewer, episode or marker, so tests compare its list, lane, buttons and playing with a slow model.

## Decisions and limits

Each subject says which of its rules are proved. The rest are only tested.

### Episodes and saving

It's proved that no marker or scene runs past the end of its episode, or covers or retells anything but earlier episodes. It's also proved that changing or removing one marker, or changing one episode, leaves the others as they were. The rest is only tested.

- Every episode has 24 frames to a second, even if its video has another rate. A timecode is minutes, seconds and frames. Out is the first frame after a marker or a scene.
- Only the last episode can be removed, so that the numbers in recaps keep their meaning.
- The browser keeps one season, so the page asks before it replaces any but the untouched sample.
- A browser that's killed can lose its last minute of saves. To keep a season safe, save a project file from the menu.
- A saved season or a project file is checked as it's opened. It's refused if a marker or a scene doesn't fit its episode, or the episodes aren't numbered in order.
- "Has seen" shows up to four rows, and "Covers episodes" one in a wide window. That's at least 24 episodes at 1440 by 900, and past that they scroll.

### Viewers and playing

These are proved.

- The viewer's list and lane get each of the episode's skips once, in order. The screen gets the same offer, unless its countdown was called off.
- With autoplay on, a recap that's been seen is skipped from the second episode in a row, and titles from the third. A skip is automatic just when all of it would be. Credits that stop before the end always ask.
- A skip says "Next episode" just when it reaches the very end and there's a next episode. It then counts down just when autoplay is on and rule 2 allows it.
- Each persona starts with just the episodes that they should have seen. Playing, pressing and resuming add only the episode that they move on from.
- The preview moves forward, takes every automatic skip, and at any speed never runs past the start of a skip. Its only other jump is to the next episode, from a countdown or the very end. Resuming goes forward only from those two places.
- Left to play, the preview never presses a button, seeks, resumes, or chooses an episode or a viewer. That proof rests on Stet's experimental model of a page.

These are only tested.

- A countdown lasts eight seconds. Resuming goes back five seconds, and starts a new sitting.
- "Seen" doesn't mean watched in full. An episode counts once the viewer moves on from it, even after scrubbing, since that's only how an editor gets through a preview.
- Choosing an episode from the list starts the persona over.

### The checks and their fixes

The checks compare the skips with the scene log, and find four kinds of problem.

- Story is *lost* if it's in the log and in a skip, since nobody has marked it. The fix marks the scene as story.
- A logged recap is *unmarked* if a skip takes frames from it, and no recap marker lies on any of them. The fix adds a recap that covers nothing.
- A recap marker is *incomplete* if it covers some episodes, but shares a skipped frame with a logged recap that retells another. Each such marker is one finding, and the fix adds just the missing episodes.
- A button is *useless* if its skip is under five seconds, or lands under three seconds before another skip or the end with no story between. It's also useless if it lands partway through a logged recap, titles or credits, with over two seconds to go before any story or skip. Scenes of one kind that follow each other count as one.

These are proved.

- The checks list all lost story, every unmarked or incomplete recap, and every skip that lands too early in a logged scene. Each finding of lost story or about a recap is true, and an incomplete recap's names just the missing episodes.
- If they find no problem, a logged recap is only skipped automatically for someone who has seen what its marker covers.
- An episode counts as checked just when its log reaches every skipped frame. It has the all-clear just when it's checked, has markers and has no problem.
- A fix adds, changes or removes one marker, and those above do as they say. A fix changes what's skipped only in its finding's frames or lost scene, and puts those right. It keeps every story marker, and loses no more logged story.
- If a fix makes a skipped recap count as seen for more viewers, those have seen every earlier episode.
- A fix only skips more of a logged recap if that skip has a recap marker which was already on the recap.

These are only tested, along with the total of lost story, the order of the findings, that an incomplete recap is listed only once, finding the other useless buttons and the notes, and that a fix is offered at all.

- A fix extends a skip over a logged recap only if a recap marker is on that very scene, just before the gap or just after it. Otherwise that finding has no fix.
- If an episode isn't checked, the page says that its loss is unknown, apart from any that it has found. If it has no problem, it says "Unchecked" in place of its tick.
- Export names the episodes that have problems, no markers or unchecked skips. It says that the checks found nothing wrong only when it names none.
- Where the log doesn't say what a recap retells, nothing checks what its marker covers. That goes for any season that was saved before scenes could say so, including a copy of the sample until it's restored.
- The checks and the viewer's list call a scene with a blank name "an unnamed scene".

### Copying

These are proved.

- Each copy keeps its length and its distance from the chosen end, and nothing but the copies is added.
- A copy is left out just when it doesn't fit, or is a recap that would share even one frame with a recap that the episode had before. Each is judged by itself, where it would come to lie, and the result says why it was left out.
- A marker is only removed for a copy of its own kind that overlaps it, and story and recaps never are.
- Copying never makes a frame of a recap count as seen for someone who'd have been shown it.

These are only tested.

- Copied titles and credits do replace all of their own kind that they overlap.
- Where a recap is left out for the episode's own, the row says "Keeps its own recap." To give it the other one, delete its own and then copy. A recap that would hang over an end counts as having no room, even if the rest of it lies on a recap.
- On a phone, the dialog's table has no headings, so the box that ticks every episode says "All episodes".

### Scene logs

A log is a CSV file in UTF-8, with commas between its values and a row for each scene. Its header names these columns, in any order. Letter case, other columns, blank rows and spaces around values don't matter.

| Column | What it holds |
|-|-|
| episode | This is the episode's number. |
| kind | This is recap, titles, credits or story. |
| in, out | These are hours:minutes:seconds:frames, with all four parts, up to 24 hours. The dialog's "First frame" is written the same way, and is subtracted from both. |
| name | This is any text. |
| retells (optional) | Only a recap has this. It lists earlier episodes' numbers, with spaces between. Blank means that the log doesn't say. |
| title (optional) | A new episode takes the first that's filled in the file's order, or else "Untitled". |

These are proved, starting from the scenes and titles that were read.

- Each episode in the file gets its scenes in place of its log, and the others are untouched. Numbers that follow on from the last episode add episodes, each lasting until its latest out.
- In a file that's accepted, no new episode's log ends on a recap or titles. Log that episode to its end, or first add it with its length.
- "Mark unmarked episodes from the log" marks just those of the file's episodes that have no markers at all. Their markers then have just the frames that are logged as their kind, story included. A recap covers just what its scenes retell, or nothing if one of them doesn't say.

Reading the file is only tested, and so are these.

- Rows may come in any order and leave gaps. Each run of touching scenes of one kind becomes one marker. One Undo takes a whole import back.
- A log can't say that it's unfinished, so a new episode's that stops after story or credits is taken as complete. An existing episode's log may stop anywhere.
- One bad row refuses the whole file, which then changes nothing. The dialog names every bad row and says why. A row is bad if a value breaks the table above, or its number would leave an episode missing. It's also bad if its scene has no frames, lies outside its episode or shares a frame with another. A recap or titles that a new episode would end on is only named once all of that episode's rows have usable times.
- A row is blank if only other columns are filled, and a cell past the header's last column counts as one of those. Blank rows under the header count in the rows' numbers, as in a spreadsheet.
- A header that has one of the log's columns twice is refused, and nothing after a quote that's never closed can be read.
- The sample has a log, and others are imported or come in a project file. The page can't edit a scene. With no video, an imported scene shows its name and kind.

### Exports

The JSON has the season's markers and skips in frames, and is the one for a player. A skip without `automatic` is a button for everyone, and one that has it and `ends_episode` is a countdown. The CSV has the markers as they were drawn, for a spreadsheet. The WebVTT has one episode's skips. These are proved.

- The JSON reads back with every episode and marker, and with each skip once and in order. Its skips keep rule 1, and a skip's `has_seen` has every episode that its recaps cover. A player that follows `automatic` jumps for the same viewers as the preview.
- In the WebVTT, a skip's ends are rounded inward, by under a millisecond.

The JSON's titles, the names of fields, the rest of the WebVTT and all of the CSV are only tested. So is that exporting changes nothing.

### Whole seconds

This export is for older TVs, while the preview and the checks always work in frames. The file has `show` and `episodes`, and each episode has `number`, `title`, `seconds` and `skips`. These are proved.

- The file reads back with the show and every episode. Each skip is one of the JSON's, with only its `start` and `end` changed, each by under a second. No skip of two seconds or more is left out.
- The skips are in order, never touch, have some length and lie within `seconds`. One that ends the episode ends there.
- A length goes to the nearest second, and half a second goes up. So does a start or an end, with three exceptions.
  - It never takes in a frame that's marked or logged as story. Logged story that the markers already lose stays in the skip.
  - For an automatic skip or a countdown, it never takes in a frame of a recap that `has_seen` doesn't vouch for. That goes both by the recap's marker and by what the log says it retells.
  - It may move if that second is another skip's nearest too, even if the other skip is then left out.
- So rules 1, 2 and 8 hold for every skip, but rule 3 only holds to within the rounding. A skip can gain up to half a second of other frames at each end, even unmarked ones. An episode's `seconds` can be up to 11 frames short, even if those are marked as story.

These are only tested.

- A time that can't be at the nearest second goes to the next one inside its skip. Where two skips would touch, the later one's start moves if it was rounded down, and otherwise the earlier one's end does. So the sample's episode 4 has skips from 0 to 29 and from 30 to 72.
- A skip that's left with no length is left out, and the export's tab names each such episode once.

### Several tabs

It's proved that when an edit to an episode is put together with another tab's, the result has both tabs' changes to its title, length, log and markers, and no others. That an edit undoes none of the other tab's work is checked on every call, and one that would is dropped. The rest is only tested, with each kind of edit against each kind of change in another tab.

- A change is made to the season as it was last saved, even by a tab that hasn't yet heard of that save.
- Where two tabs' work can't both be kept, the saved work wins. The other tab says that its own was dropped, until that's dismissed. This happens when both change one marker, title, length or log, when the episode or the season has gone, or when a fix's finding is no longer true. It also goes for a dialog or a drag that was begun before the other tab saved.
- A tab keeps the changes that it couldn't save, and saves them with its next change that fits. If another tab saves first, they're all dropped, and it says so.
- A browser has no lock on its storage, so of two saves within a few milliseconds, one can still be lost.

### Videos

All of this is only tested. Most of the tests play a silent WAV file, so they don't see a picture. slow/videos.mjs does, in real time, with files that are renamed, deleted and cut short.

- A video has to be chosen again after a reload. It belongs to an episode's show, number, title and length, and follows an edit that's made in the same tab. Two episodes that are alike in all four aren't told apart after an Undo or another tab's change.
- It's on the very frame while it's paused, and takes every jump. The preview waits while it loads or seeks, and it stops when the preview does, as in a hidden tab.
- While it plays, it's put back once it has strayed by 0.4 seconds, times the speed. A video that can't keep up can leave that much unshown.
- When a frame hasn't come in a second and a half, the old picture is hidden, on the screen, in a still or in the filmstrip, so that it never stays for over two seconds. The screen then says that it's waiting for the video.
- Once the browser gives up on a file, which takes Chromium about 30 seconds after a rename, the screen says that it can't be read and has to be chosen again. Until it is, the episode works as if it had no video.
- A file that's cut short is treated the same way once any picture goes past the cut, which is usually at once. If it has lost under ten seconds, the page can't tell, and may show a picture from up to ten seconds earlier. A whole file whose sound outlasts its pictures by more than that looks cut short at its end.
- The filmstrip has at most 15 pictures from a video. Where a picture for each scene in view would come to more, it has 11 evenly spaced ones, and draws the scenes over them once they're a hundredth of its width.

### Known faults

- With 23.976 fps footage, the exported times drift from the log's frames.
- Choosing a video fills in Length, which can turn "Next episode" into "Skip credits".
- With no log, copied credits can swallow the gap between two of an episode's own.
- A lone `"` as the name in two rows of a log joins the rows between.
- Adding a third episode in another tab can move this tab to it, and drop what's being typed.
- On a phone, a long show's name pushes Export off the screen.
- While the Kind list has the focus, Left and C change the marker's kind.
- Undo after replacing a season doesn't bring back its videos.
- A saved season that can't be read gives way to the sample at the first edit.
- File names drop letters outside ASCII.

## Working on the code

    stet prove      # proves the claims
    stet test       # runs the tests, some of them in Chromium
    stet release    # writes the site to site/dist
    stet build && slow/videos.mjs site/tmp/site    # tries and times real videos, in a few minutes

site/src/rules has plain functions and their claims, site/src/state has the vars, and site/src/views has what's drawn. Each file's tests and styles are beside it, and the tests share rules/helpers.tests and page.tests. To add a kind of edit, start at the top of rules/revision.stet. A `require` line that isn't proved, such as that imported scenes fit their episode, is checked at run time.

The page uses Stet's look, icons, dialogs, toasts, tabs, popover, tooltips, shortcuts, range slider, file button, data table, code view and undo. It leaves out these parts.

- extra/zoomable scales a picture both ways, where a timeline has to zoom only in time, and redraw its ruler and filmstrip.
- extra/panes has a divider that could be a trim handle, but it reports only pixels. Snapping needs the timeline's width and the Alt key. The panels rearrange by the window's width, and aren't resized.
- The combobox's MultiSelect could choose what a recap covers, but a row of numbered toggles shows every episode at once, in less room.
