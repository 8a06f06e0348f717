#!/usr/bin/env node
// Plays real videos in real time, and reads which frame is showing from the picture itself. It takes
// a few minutes, so the gate doesn't run it:
//
//     stet build && slow/videos.mjs site/tmp/site
import assert from "node:assert/strict";
import { copyFileSync, mkdtempSync, readFileSync, renameSync, rmSync, writeFileSync } from "node:fs";
import { tmpdir } from "node:os";
import { join } from "node:path";
import { launch, sleep, writeVideo } from "./chromium.mjs";

const waiting = "Waiting for the video…";
const unreadable = "This video can't be read, and has to be chosen again.";

const folder = mkdtempSync(join(tmpdir(), "videos-"));
const browser = await launch(process.argv[2], folder);
const tab = await browser.openTab();
const tenMinutes = join(folder, "ten.webm");

// The playhead, the number in the screen's picture if one shows, and the screen's words.
const look = () =>
  tab.run(() => {
    const [minutes, seconds, frames] = document.querySelector(".position b").textContent.split(":").map(Number);
    const video = document.querySelector(".screen video");
    let picture = null;
    if (video?.checkVisibility({ visibilityProperty: true, opacityProperty: true })) {
      const pen = new OffscreenCanvas(640, 360).getContext("2d");
      pen.drawImage(video, 0, 0);
      picture = 0;
      for (let bit = 0; bit < 17; bit++) picture += (pen.getImageData(bit * 32 + 16, 16, 1, 1).data[0] >> 7) << bit;
    }

    return { playhead: (minutes * 60 + seconds) * 24 + frames, picture, words: document.querySelector(".screen").innerText };
  });

const isRight = ({ playhead, picture, words }) => picture === playhead && !/video/.test(words);

// Returns how many milliseconds it took.
async function within(seconds, what, isSo) {
  const start = Date.now();
  while (!isSo(await look())) {
    assert(Date.now() - start < seconds * 1000, `${what}, but ${JSON.stringify(await look())}`);
    await sleep(20);
  }

  return Date.now() - start;
}

// Its one marker is from 01:10:00 to 09:00:00, so "Go to In" and "Go to Out" go to those.
async function open(seconds, scenes = []) {
  const markers = [{ kind: "story", span: { start: 1680, end: 12960 } }];
  const season = { show: "Show", episodes: [{ number: 1, title: "One", length: seconds * 24, scenes, markers }] };
  await tab.run((text) => localStorage.setItem("season", text), [JSON.stringify(season)]);
  await tab.load();
  await tab.click("Story 1:10–9:00");
}

async function choose(file) {
  await tab.click("Edit the episode");
  await tab.chooseFile(".chooser input", file);
  while (!(await tab.run(() => document.querySelector(".chooser").innerText.includes("Using")))) await sleep(20);
}

async function attach(file) {
  await choose(file);
  await tab.click("Save");
}

// Opens a copy of the ten minutes at 09:00:00, and returns its name.
async function watchCopy(name) {
  const file = join(folder, name);
  copyFileSync(tenMinutes, file);
  await open(600);
  await attach(file);
  await tab.click("Go to Out");
  await within(3, "09:00:00 shows", isRight);
  await sleep(500);
  return file;
}

const checks = {
  async "a renamed file is waited for, given up on, and can be chosen again"() {
    const file = await watchCopy("renamed.webm");
    renameSync(file, `${file}.webm`);
    await tab.click("Go to In");
    await within(2, "the old picture goes", ({ picture, words }) => picture === null && words.includes(waiting));
    await within(58, "it's given up on", ({ picture, words }) => picture === null && words.includes(unreadable));
    await tab.click("Play");
    await within(1, "Play runs", ({ playhead }) => playhead > 1690);
    await tab.click("Pause");
    await tab.click("Go to In");
    await attach(`${file}.webm`);
    await within(3, "01:10:00 shows", isRight);
  },

  async "stepping on through a lost file doesn't keep the old picture"() {
    const file = await watchCopy("stepped.webm");
    rmSync(file);
    await tab.click("Go to In");
    for (const start = Date.now(); Date.now() - start < 1900; ) await tab.click("Forward one frame");
    assert.equal((await look()).picture, null);
  },

  async "a file that's cut to its first half is given up on"() {
    const file = join(folder, "half.webm");
    const bytes = readFileSync(tenMinutes);
    writeFileSync(file, bytes.subarray(0, bytes.length / 2));
    await open(600);
    await attach(file);
    await tab.click("Go to In");
    await sleep(100);
    await tab.click("Go to Out");
    await within(2, "it's given up on", ({ picture, words }) => picture === null && words.includes(unreadable));
  },

  async "a whole video that ends before its episode does is played to the end, and kept"() {
    await watchCopy("short.webm");
    await tab.click("Edit the episode");
    await tab.run(() => document.querySelector("dialog [aria-label=Length]").select());
    await tab.send("Input.insertText", { text: "12:00" });
    for (const label of ["Save", "16×", "Play"]) await tab.click(label);
    await within(60, "it plays to the end", ({ playhead, words }) => playhead === 17280 && words.includes("End of the season"));
    await sleep(2000);
    assert(!(await look()).words.includes(unreadable));
    await tab.click("Go to Out");
    await within(3, "09:00:00 shows", isRight);
  },

  async "steps that come faster than frames can be found show no message, and no flicker"() {
    await watchCopy("good.webm");
    const faults = await tab.run(async () => {
      const video = document.querySelector(".screen video");
      let count = 0;
      for (const start = Date.now(); Date.now() - start < 5000; ) {
        document.querySelector("[aria-label='Back one frame']").click();
        await new Promise((done) => setTimeout(done, 4));
        const isShowing = video.checkVisibility({ visibilityProperty: true, opacityProperty: true });
        if (!isShowing || /video/.test(document.querySelector(".screen").innerText)) count++;
      }

      return count;
    });

    assert.equal(faults, 0);
    await within(1, "the last step's frame shows", isRight);
  },

  async "a video is about as quick with any log"() {
    const file = join(folder, "long.webm");
    await writeVideo(tab, file, 2700);

    // Every video has its frame.
    const settle = async () => {
      await within(30, "the frame shows", isRight);
      const isBusy = () => [...document.querySelectorAll("video")].some((each) => each.seeking || each.readyState < 2);
      while (await tab.run(isBusy)) await sleep(20);
    };

    for (const count of [3, 400, 800]) {
      const length = 64800 / count;
      const scene = (i) => ({ kind: "story", span: { start: i * length, end: (i + 1) * length }, name: `Scene ${i}` });
      await open(2700, Array.from({ length: count }, (_, i) => scene(i)));
      await choose(file);
      const start = Date.now();
      await tab.click("Save");
      await settle();
      const shown = Date.now();
      for (const label of ["Zoom in", "Whole", "Forward one frame"]) {
        await tab.click(label);
        await settle();
      }

      const [showing, moving] = [shown - start, Date.now() - shown];
      console.log(`${count} scenes: ${showing} ms to show, and ${moving} ms to zoom and step`);
      assert(showing < 3000 && moving < 2000);
    }
  },
};

try {
  await writeVideo(tab, tenMinutes, 600);
  for (const [name, check] of Object.entries(checks)) {
    try {
      await check();
      console.log(`ok: ${name}`);
    } catch (error) {
      console.log(`FAILED: ${name}: ${error.message}`);
      process.exitCode = 1;
    }
  }
} finally {
  await browser.close();
  rmSync(folder, { recursive: true, maxRetries: 5 });
}
