#!/usr/bin/env node
// Every picture comes back by itself after the browser's graphics restart.
import assert from "node:assert/strict";
import { writeFileSync } from "node:fs";
import { serveSite, until, withTab } from "./support/chromium.mjs";

const site = await serveSite();

const onGpu = [
  "--enable-gpu",
  "--enable-gpu-rasterization",
  "--ignore-gpu-blocklist",
  "--use-angle=gl-egl",
];

// This runs before the page's own script, and notes every canvas that's drawn on.
function watchCanvases() {
  window.canvases = new Set();
  window.losses = 0;
  const getContext = HTMLCanvasElement.prototype.getContext;
  HTMLCanvasElement.prototype.getContext = function (...values) {
    canvases.add(this);
    this.addEventListener("contextlost", () => (losses += 1));
    return getContext.apply(this, values);
  };
}

// A small copy of each picture on the page. Reading a canvas itself would take it off the GPU.
function pictures() {
  return [...document.querySelectorAll("canvas")].map(canvas => {
    const pen = new OffscreenCanvas(80, 100).getContext("2d", { willReadFrequently: true });
    pen.drawImage(canvas, 0, 0, 80, 100);
    return [...pen.getImageData(0, 0, 80, 100).data];
  });
}

async function look(tab) {
  return { text: await tab.run(() => document.body.innerText), pictures: await tab.run(pictures) };
}

async function expectAgain(tab, before) {
  await until("the pictures are as they were", async () => {
    return JSON.stringify(await tab.run(pictures)) === JSON.stringify(before.pictures);
  });
  assert.equal((await look(tab)).text, before.text);
}

async function visit(tab) {
  await tab.send("Page.navigate", { url: site });
  await until("the portrait is drawn", () => tab.run(() => window.canvases?.size > 0));
}

function playing(flags, steps) {
  return withTab(flags, async tab => {
    await tab.send("Page.addScriptToEvaluateOnNewDocument", { source: `(${watchCanvases})()` });
    await visit(tab);
    await steps(tab);
  });
}

const choose = (tab, tool) => tab.click('[role="tab"]', tool);

async function use(tab, tool, row) {
  await choose(tab, tool);
  await tab.click(".stage", "", 40.5 / 80, (row + 0.5) / 100);
  await choose(tab, tool);
}

const [hat, mouth] = [22, 57];

async function applySolvent(tab) {
  await tab.run(() => {
    for (const box of document.querySelectorAll(".patch input")) box.click();
    const count = document.querySelector(".commit select");
    count.value = "6";
    count.dispatchEvent(new Event("change", { bubbles: true }));
  });
  await tab.click(".commit button");
  await tab.click("dialog button", "Apply the solvent");
}

async function restartGpu(tab) {
  await tab.run(() => (losses = 0));
  await tab.sendToBrowser("Browser.crashGpuProcess");
  await until("a canvas is lost", () => tab.run(() => losses > 0));
}

async function anOpenCase(tab) {
  await use(tab, "Pinprick", hat);
  const before = await look(tab);
  assert.equal(before.pictures.length, 6);
  await restartGpu(tab);
  await expectAgain(tab, before);

  await use(tab, "X-ray", hat);
  const scanned = await look(tab);
  await visit(tab);
  await choose(tab, "X-ray");
  await expectAgain(tab, scanned);
}

async function theArchive(tab) {
  await applySolvent(tab);
  await tab.click("button", "Skip to the end");
  await tab.click(".history button", "Smirk");
  const before = await look(tab);
  await restartGpu(tab);
  await expectAgain(tab, before);
}

// Does what a restart does, to the canvases on the page or to those off it. A browser may take
// either without the other, since it keeps only some canvases on the GPU.
function wipe(isOnPage) {
  for (const canvas of [...canvases].filter(it => it.isConnected === isOnPage)) {
    canvas.getContext("2d").reset();
    canvas.dispatchEvent(new Event("contextrestored"));
  }
}

// Wipes the canvases under each screen in turn, and looks at that screen and the next.
async function expectAllBack(tab, screens) {
  const seen = [];
  for (const show of screens) {
    await show();
    seen.push(await look(tab));
  }

  await screens[0]();
  for (const at of screens.keys()) {
    await tab.run(wipe, true);
    await expectAgain(tab, seen[at]);
    await tab.run(wipe, false);
    const next = (at + 1) % screens.length;
    await screens[next]();
    await expectAgain(tab, seen[next]);
  }
}

async function everyScreen(tab) {
  const modes = names => names.map(name => () => choose(tab, name));
  await use(tab, "X-ray", hat);
  await use(tab, "Infrared", hat);
  await use(tab, "Pinprick", mouth);
  const shade = () => tab.click(".doubts button");
  const scans = modes(["Infrared", "X-ray", "Preview"]);
  await expectAllBack(tab, [...modes(["Look", "Pinprick"]), shade, ...scans]);
  await applySolvent(tab);
  await tab.click("button", "Skip to the end");
  await expectAllBack(tab, modes(["As you left her", "As she was", "Every layer"]));
}

// Gives every frame from now on the same time, which holds the swab still.
async function stopTheClock() {
  const request = requestAnimationFrame;
  const now = await new Promise(request);
  window.requestAnimationFrame = draw => request(() => draw(now));
  await new Promise(requestAnimationFrame);
  await new Promise(requestAnimationFrame);
}

async function theSolventAtWork(tab) {
  await use(tab, "X-ray", hat);
  await applySolvent(tab);
  await tab.run(stopTheClock);
  const before = await look(tab);
  assert.match(before.text, /Taking off/);
  await tab.run(wipe, false);
  await tab.run(wipe, true);
  await expectAgain(tab, before);
}

const scenes = [everyScreen, theSolventAtWork].map(scene => [["--disable-gpu"], scene]);
await playing(onGpu, async tab => {
  const { gpu } = await tab.sendToBrowser("SystemInfo.getInfo");
  if (gpu.featureStatus["2d_canvas"].startsWith("enabled")) {
    scenes.push([onGpu, anOpenCase], [onGpu, theArchive]);
  } else {
    writeFileSync(process.env.SKIP_FILE, "There's no GPU to restart, not even Mesa's.");
  }
});

for (const [flags, scene] of scenes) {
  await playing(flags, scene).then(
    () => console.log(`passed: ${scene.name}`),
    error => {
      console.log(`FAILED: ${scene.name}: ${error.message}`);
      process.exitCode = 1;
    },
  );
}
