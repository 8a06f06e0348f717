// Serves the built site to a headless Chromium, and makes real videos for it to play.
import { spawn } from "node:child_process";
import { once } from "node:events";
import { existsSync, readFileSync, writeFileSync } from "node:fs";
import { createServer } from "node:http";
import { join } from "node:path";

export const sleep = (ms) => new Promise((done) => setTimeout(done, ms));

export async function launch(site, folder) {
  const server = createServer((request, response) => {
    const file = join(site, request.url === "/" ? "index.html" : request.url);
    if (!existsSync(file)) return response.writeHead(404).end();
    response.setHeader("content-type", file.endsWith(".js") ? "text/javascript" : "text/html");
    response.end(readFileSync(file));
  }).listen(0, "127.0.0.1");
  await once(server, "listening");

  const flags = ["--headless", "--no-sandbox", "--remote-debugging-pipe", "--window-size=1440,1040"];
  const child = spawn(process.env.CHROME_PATH ?? "chromium", [...flags, `--user-data-dir=${folder}/profile`], {
    stdio: ["ignore", "ignore", "ignore", "pipe", "pipe"],
  });

  const replies = new Map();
  let unread = "";
  child.stdio[4].setEncoding("utf8").on("data", (text) => {
    const messages = (unread + text).split("\0");
    unread = messages.pop();
    for (const message of messages.map((each) => JSON.parse(each))) replies.get(message.id)?.(message);
  });

  // A page that has frozen never answers.
  const call = (method, params, sessionId, seconds = 30) =>
    new Promise((resolve, reject) => {
      const id = replies.size + 1;
      setTimeout(() => reject(new Error(`no answer to ${method} in ${seconds} s`)), seconds * 1000).unref();
      replies.set(id, ({ error, result }) => (error ? reject(new Error(error.message)) : resolve(result)));
      child.stdio[3].write(`${JSON.stringify({ id, method, params, sessionId })}\0`);
    });

  async function openTab() {
    const { targetId } = await call("Target.createTarget", { url: "about:blank" });
    const { sessionId } = await call("Target.attachToTarget", { targetId, flatten: true });
    const send = (method, params, seconds) => call(method, params, sessionId, seconds);
    const tab = {
      send,
      close: () => call("Target.closeTarget", { targetId }),

      // Runs a function in the page.
      async run(code, args = [], seconds) {
        const expression = `(${code})(...${JSON.stringify(args)})`;
        const options = { expression, awaitPromise: true, returnByValue: true, userGesture: true };
        const { result, exceptionDetails } = await send("Runtime.evaluate", options, seconds);
        if (exceptionDetails) throw new Error(exceptionDetails.exception.description);
        return result.value;
      },

      async load() {
        await send("Page.navigate", { url: `http://127.0.0.1:${server.address().port}/` });
        while (!(await tab.run(() => !!document.querySelector(".screen")))) await sleep(50);
      },

      // Presses the button with this label, and waits for the page to be drawn.
      click: (label) =>
        tab.run(async (label) => {
          const buttons = [...document.querySelectorAll("button, [role=button]")];
          buttons.find((each) => (each.ariaLabel ?? each.textContent.trim()) === label).click();
          await new Promise((done) => requestAnimationFrame(() => setTimeout(done)));
        }, [label]),

      async chooseFile(selector, file) {
        const { root } = await send("DOM.getDocument");
        const { nodeId } = await send("DOM.querySelector", { nodeId: root.nodeId, selector });
        await send("DOM.setFileInputFiles", { nodeId, files: [file] });
      },
    };

    await tab.load();
    return tab;
  }

  async function close() {
    server.close().closeAllConnections();
    call("Browser.close").catch(() => child.kill());
    await once(child, "exit");
  }

  return { openTab, close };
}

// This runs in the page. Each frame has its number along its top, as 17 black or white squares.
async function encodeFrames(count, framesEach) {
  const canvas = new OffscreenCanvas(640, 360);
  const pen = canvas.getContext("2d");
  const chunks = [];
  const output = (chunk) => {
    const bytes = new Uint8Array(chunk.byteLength);
    chunk.copyTo(bytes);
    chunks.push([chunk.type === "key", bytes.toBase64()]);
  };

  const encoder = new VideoEncoder({ output, error: console.error });
  encoder.configure({ codec: "vp8", width: 640, height: 360, bitrate: 400_000, latencyMode: "realtime" });
  for (let i = 0; i < count; i++) {
    const frame = i * framesEach;
    pen.fillStyle = `hsl(${frame / 40} 60% 40%)`;
    pen.fillRect(0, 0, 640, 360);
    for (let bit = 0; bit < 17; bit++) {
      pen.fillStyle = (frame >> bit) & 1 ? "#fff" : "#000";
      pen.fillRect(bit * 32, 0, 32, 32);
    }

    pen.font = "120px monospace";
    pen.fillStyle = "#fff";
    pen.fillText(frame, 140, 230);
    const picture = new VideoFrame(canvas, { timestamp: Math.round((frame * 1e6) / 24) });
    encoder.encode(picture, { keyFrame: frame % 120 === 0 });
    picture.close();
    if (encoder.encodeQueueSize > 20) await new Promise((done) => (encoder.ondequeue = done));
  }

  await encoder.flush();
  return chunks;
}

// Opus's header for two channels, and a packet of 120 ms of silence.
const opusHead = Buffer.from("4f707573486561640102000080bb0000000000", "hex");
const silence = Buffer.from(`ff06${"fffe".repeat(6)}`, "hex");

// Writes a silent 360p WebM file, whose pictures each last `framesEach` of the episode's frames.
export async function writeVideo(tab, file, seconds, framesEach = 1) {
  const number = (value) => Buffer.from(value.toString(16).padStart(14, "0"), "hex");
  const element = (id, ...parts) => {
    const body = Buffer.concat(parts.map((part) => (typeof part === "number" ? number(part) : Buffer.from(part))));
    return Buffer.concat([Buffer.from(id, "hex"), Buffer.of(1), number(body.length), body]);
  };

  const groups = [];
  const chunks = await tab.run(encodeFrames, [(seconds * 24) / framesEach, framesEach], 600);
  const addBlock = (track, time, isKey, bytes) => {
    const offset = time - groups.at(-1).time;
    groups.at(-1).blocks.push(element("a3", [0x80 + track, offset >> 8, offset & 255, isKey ? 0x80 : 0], bytes));
  };

  let soundTime = 0;
  chunks.forEach(([isKey, text], i) => {
    const [time, end] = [i, i + 1].map((picture) => Math.round((picture * framesEach * 1000) / 24));
    if (isKey) groups.push({ time, blocks: [] });
    addBlock(1, time, isKey, Buffer.from(text, "base64"));
    for (; soundTime < end; soundTime += 120) addBlock(2, soundTime, true, silence);
  });

  const float = (value) => Buffer.from(new Float64Array([value]).buffer).reverse();
  const track = (id, codec, ...details) =>
    element("ae", element("d7", id), element("73c5", id), element("83", id), element("86", codec), ...details);
  const head = Buffer.concat([
    element("1549a966", element("2ad7b1", 1e6), element("4489", float(seconds * 1000))),
    element(
      "1654ae6b",
      track(1, "V_VP8", element("e0", element("b0", 640), element("ba", 360))),
      track(2, "A_OPUS", element("63a2", opusHead), element("e1", element("b5", float(48000)), element("9f", 2))),
    ),
  ]);
  const clusters = groups.map(({ time, blocks }) => element("1f43b675", element("e7", time), ...blocks));

  // The index comes first, and is as long wherever it points.
  const index = (at) =>
    element("1c53bb6b", ...groups.map(({ time }, i) => {
      const point = element("bb", element("b3", time), element("b7", element("f7", 1), element("f1", at)));
      at += clusters[i].length;
      return point;
    }));
  const segment = element("18538067", head, index(head.length + index(0).length), ...clusters);
  writeFileSync(file, Buffer.concat([element("1a45dfa3", element("4282", "webm")), segment]));
}
