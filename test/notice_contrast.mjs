#!/usr/bin/env node
// Every notice, and its button, has a contrast of at least 4.5 to 1. A page test can't read a
// color, so this drives the built site in Chromium.
import { spawn, spawnSync } from "node:child_process";
import { once } from "node:events";
import { existsSync, mkdtempSync, readFileSync, rmSync, writeFileSync } from "node:fs";
import { createServer } from "node:http";
import { tmpdir } from "node:os";
import { extname, join } from "node:path";
import { setTimeout as sleep } from "node:timers/promises";

const { SITE, SKIP_FILE, CHROME_PATH } = process.env;
const leastContrast = 4.5;

const refuseToSave = `Storage.prototype.setItem = () => { throw new Error("refused") }`;
const finishedGame = `sessionStorage.setItem("game",
  '{"order":1,"is_daily":false,"pace":"weekday","box_sizes":[8,8,8,8,4],"on_bench":0}')`;
const clipboard = (answer) => `navigator.clipboard.writeText = () => Promise.${answer}()`;

// What the notice says, what runs before the page does, and the buttons that bring it up.
const cases = [
  ["couldn't be saved", refuseToSave, ["Training"]],
  ["couldn't be saved", refuseToSave, ["Training", "Start the belt", "Pause"]],
  ["Copied", `${finishedGame}; ${clipboard("resolve")}`, ["Copy result"]],
  ["wouldn't copy", `${finishedGame}; ${clipboard("reject")}`, ["Copy result"]],
];

// These three run in the page.
function press(label) {
  const button = [...document.querySelectorAll("button")].find((b) => b.innerText.startsWith(label));
  button?.click();
  return button !== undefined;
}

function findButton(words) {
  const notice = [...document.querySelectorAll("#notices, .toast")]
    .find((element) => element.checkVisibility() && element.innerText.includes(words));
  for (const animation of document.getAnimations()) animation.cancel();
  const box = notice?.querySelector("button").getBoundingClientRect();
  return box && { x: box.x + box.width / 2, y: box.y + box.height / 2 };
}

function measureContrasts() {
  for (const animation of document.getAnimations()) animation.cancel();
  const pen = new OffscreenCanvas(1, 1).getContext("2d");
  const luminanceAfterPainting = (colors) => {
    for (const color of colors) {
      pen.fillStyle = color;
      pen.fillRect(0, 0, 1, 1);
    }
    const [r, g, b] = [...pen.getImageData(0, 0, 1, 1).data]
      .map((byte) => byte / 255)
      .map((c) => (c <= 0.04045 ? c / 12.92 : ((c + 0.055) / 1.055) ** 2.4));
    return 0.2126 * r + 0.7152 * g + 0.0722 * b;
  };
  const backgrounds = (element) =>
    element ? [...backgrounds(element.parentElement), getComputedStyle(element).backgroundColor] : [];
  const hasWords = (element) =>
    [...element.childNodes].some((node) => node.nodeType === Node.TEXT_NODE && node.data.trim());

  return [...document.querySelectorAll("#notices *, .toast *")]
    .filter((element) => hasWords(element) || element.matches("button"))
    .map((element) => {
      const paper = luminanceAfterPainting(backgrounds(element)) + 0.05;
      const ink = luminanceAfterPainting([getComputedStyle(element).color]) + 0.05;
      return [element.ariaLabel ?? element.textContent, Math.max(paper / ink, ink / paper)];
    });
}

const chromium = [CHROME_PATH, "chromium", "chromium-browser", "google-chrome"]
  .find((name) => name && spawnSync(name, ["--version"]).status === 0);
if (!chromium) {
  writeFileSync(SKIP_FILE, "Chromium isn't installed.");
  process.exit(0);
}

const types = { ".html": "text/html", ".js": "text/javascript", ".svg": "image/svg+xml" };
const server = createServer((request, response) => {
  const path = new URL(request.url, "http://site").pathname;
  const file = join(SITE, path === "/" ? "index.html" : path);
  if (!existsSync(file)) return response.writeHead(404).end();
  response.writeHead(200, { "content-type": types[extname(file)] ?? "text/plain" });
  response.end(readFileSync(file));
}).listen(0, "127.0.0.1");
await once(server, "listening");

const profile = mkdtempSync(join(tmpdir(), "notice-contrast-"));
const browser = spawn(
  chromium,
  ["--headless", "--no-sandbox", "--remote-debugging-pipe", `--user-data-dir=${profile}`],
  { stdio: ["ignore", "ignore", "ignore", "pipe", "pipe"], timeout: 120_000 },
);
const closed = new Promise((resolve) => browser.on("close", resolve));

// Chromium's debugging protocol is JSON, with a zero byte after each message.
const waiting = [];
let unread = "";
browser.stdio[4].setEncoding("utf8").on("data", (text) => {
  const messages = (unread + text).split("\0");
  unread = messages.pop();
  for (const reply of messages.map((message) => JSON.parse(message))) waiting[reply.id]?.(reply);
});

async function send(method, params, sessionId) {
  const reply = new Promise((resolve) => waiting.push(resolve));
  browser.stdio[3].write(JSON.stringify({ id: waiting.length - 1, method, params, sessionId }) + "\0");
  const { result, error } = await Promise.race([reply, closed.then(() => ({ error: "it closed" }))]);
  if (error) throw new Error(`Chromium failed at ${method}: ${JSON.stringify(error)}`);
  return result;
}

// Calls the function in the page until it has an answer.
async function ask(tab, code, argument) {
  const expression = `(${code})(${JSON.stringify(argument) ?? ""})`;
  for (let tries = 0; tries < 200; tries++) {
    const { result } = await send("Runtime.evaluate", { expression, returnByValue: true }, tab);
    if (result.value) return result.value;
    await sleep(100);
  }
  throw new Error(`The page never answered ${code.name}(${argument ?? ""}).`);
}

async function check(scheme, words, setup, buttons) {
  const { targetId } = await send("Target.createTarget", { url: "about:blank" });
  const { sessionId: tab } = await send("Target.attachToTarget", { targetId, flatten: true });
  const features = [{ name: "prefers-color-scheme", value: scheme }];
  await send("Emulation.setEmulatedMedia", { features }, tab);
  await send("Page.enable", {}, tab);
  await send("Page.addScriptToEvaluateOnNewDocument", { source: setup }, tab);
  await send("Page.navigate", { url: `http://127.0.0.1:${server.address().port}/?order=1` }, tab);
  for (const label of buttons) await ask(tab, press, label);

  const button = await ask(tab, findButton, words);
  for (const [state, pointer] of [["at rest", { x: 0, y: 0 }], ["under the mouse", button]]) {
    await send("Input.dispatchMouseEvent", { type: "mouseMoved", ...pointer }, tab);
    for (const [text, contrast] of await ask(tab, measureContrasts)) {
      const isEnough = contrast >= leastContrast;
      console.log(`${isEnough ? "ok" : "FAILED"}: ${contrast.toFixed(1)}, ${scheme}, ${state}: ${text}`);
      if (!isEnough) process.exitCode = 1;
    }
  }
  await send("Target.closeTarget", { targetId });
}

try {
  for (const scheme of ["light", "dark"]) {
    for (const [words, setup, buttons] of cases) await check(scheme, words, setup, buttons);
  }
} finally {
  browser.kill();
  await closed;
  server.close();
  rmSync(profile, { recursive: true, force: true, maxRetries: 10 });
}
