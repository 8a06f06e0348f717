# Skip Intro Marker Editor

A web page for marking the recaps, titles, credits and story in a season, and for watching what those markers do to viewers as they skip, resume and play on. It has no server, and keeps your work in the browser. It's written in Stet, whose pages are experimental, and it has only been tried in Chromium.

    stet run --watch    # serves it at http://127.0.0.1:8080, and needs Node 22.15 or later
    stet prove          # proves the claims
    stet test           # runs the tests, some of them in Chromium
    stet release        # writes the site to site/dist

## Using it

It opens on a made-up show that has a few mistakes in its markers. Episode 3 loses a scene that's hidden in its credits.

- **Mark.** Drag along a lane to make a marker, drag its edges to trim it, or type a timecode. Press `?` for the keys.
- **Preview.** Choose a viewer and press Play. The screen has the buttons that they'd get, and the list beside it says why. "Leave and resume" shows where they'd come back.
- **Check.** The checks list lost story and useless buttons, and can mend most with a click.
- **Copy.** "Copy markers…" measures each marker from the start or the end, and shows what each episode would become.
- **Export** JSON for a player, CSV for a spreadsheet, or one episode's skips as WebVTT.
- **Bring your own season** from the menu under the show's name. An episode can play a video from your device, which has to be chosen again after a reload.

## The rules, and what's proved

These are proved for any markers, however they overlap and in whatever order. The claims are in site/src/rules.

1. **No skip jumps over a frame that's marked as story.** That covers a button, an automatic skip, the countdown to the next episode, and resuming (skips.stet, sitting.stet).
2. **A recap is skipped automatically only for a viewer who has seen every episode that it covers.** That holds when it touches the titles or lies in the credits too. A recap that names no episodes is never skipped automatically (offers.stet, sitting.stet).
3. **Skippable ranges that touch or overlap make one skip,** unless story lies between them. It's the same skip from every frame in it, and pressing its button never lands inside another skip of that episode. Every frame that's marked as skippable, and not as story, is in a skip, and no other frame is (skips.stet, sitting.stet).

It's also proved that:

- No marker runs past the end of its episode, or covers anything but earlier episodes.
- The search for lost story finds every part of a logged story scene that's in a skip.
- Carrying a range to another episode keeps its length and its distance from the chosen end, and fails only if it doesn't fit. Copying never removes a story marker.
- The skips that are put together for the JSON hold no marked story, and their `has_seen` has every episode that their recaps cover. Writing them out as text is only tested.

**Only tested:** that a skip does become automatic when it should, what a viewer's history is, that playing moves forward, the checks for useless buttons, the fixes, the rest of copying, timecodes, the CSV and the WebVTT, and all that the page draws and does. That includes showing one button for each skip, dragging, Undo and saving. That an attached video keeps in step with the preview was only tried by hand.

## What was decided where the brief is silent

- There are 24 frames to a second, even for a video that has another rate. A timecode is minutes, seconds and frames. Out is the first frame after a marker.
- Unmarked frames are never skipped. So "Next episode" is only offered by a skip that reaches the very end, and it counts down for eight seconds.
- With autoplay on, a recap that's been seen is skipped from the second episode in a row, and titles from the third. A skip is automatic only if all of it would be. Credits that stop before the end always ask.
- Resuming goes back five seconds and starts a new sitting. It moves on to the next episode only from a countdown or the very end. An episode counts as seen once the viewer moves on from it, and choosing one from the list starts the persona over.
- Since marked story can't be lost, *lost story* means story that nobody has marked. It's found by comparing the skips with the episode's scene log. The sample has one, and a project file can carry one in `scenes`, but the page can't edit it. Without a log, the page says that the loss is unknown.
- A button is *useless* if its skip is under five seconds, if it lands under three seconds before another skip or the end with no story between, or if it lands with over two seconds of a logged recap, titles or credits still to go.
- A copy replaces the markers of its own kind that it overlaps, apart from story. A copied recap doesn't bring the episodes that it covered, since each recap retells different ones.
- In the JSON, a skip without `automatic` is a button for everyone. One that has it and `ends_episode` is a countdown. The CSV has the markers as they were drawn, so a player should use the JSON.
- Only the last episode can be removed, so that the numbers in recaps keep their meaning.

## The code

site/src/rules has plain functions and their claims, site/src/state has the vars, and site/src/views has what's drawn. Each file's tests and styles are beside it.

It uses Stet's look, icons, dialogs, toasts, tabs, popover, tooltips, shortcuts, range slider, file button, data table, code view and undo. These parts were left:

- extra/zoomable scales a picture both ways, where a timeline has to zoom only in time, and redraw its ruler and filmstrip.
- extra/panes has a divider that could be a trim handle, but it reports only pixels. Snapping needs the timeline's width and the Alt key. The panels themselves rearrange by the window's width, and aren't resized.
- The combobox's MultiSelect could choose what a recap covers, but a row of numbered toggles shows every episode at once, in less room.
