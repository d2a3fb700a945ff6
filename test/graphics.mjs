#!/usr/bin/env node
// Every picture comes back by itself after the browser's graphics restart.
import assert from "node:assert/strict";
import { serveSite, until, withTab } from "./support/chromium.mjs";

const site = await serveSite();

const onGpu = [
  "--enable-gpu",
  "--enable-gpu-rasterization",
  "--ignore-gpu-blocklist",
  "--use-angle=swiftshader",
];

// This runs before the page's own script, and notes every canvas that's drawn on.
function watchCanvases() {
  window.canvases = new Set();
  window.losses = 0;
  const getContext = HTMLCanvasElement.prototype.getContext;
  HTMLCanvasElement.prototype.getContext = function (...values) {
    canvases.add(this);
    this.addEventListener("contextlost", () => (losses += 1));
    return getContext.apply(this, values);
  };
}

// A small copy of each picture on the page. Reading a canvas itself would take it off the GPU.
function pictures() {
  return [...document.querySelectorAll("canvas")].map(canvas => {
    const pen = new OffscreenCanvas(80, 100).getContext("2d", { willReadFrequently: true });
    pen.drawImage(canvas, 0, 0, 80, 100);
    return [...pen.getImageData(0, 0, 80, 100).data];
  });
}

async function look(tab) {
  return { text: await tab.run(() => document.body.innerText), pictures: await tab.run(pictures) };
}

async function expectAgain(tab, before) {
  await until("the pictures are as they were", async () => {
    return JSON.stringify(await tab.run(pictures)) === JSON.stringify(before.pictures);
  });
  assert.equal((await look(tab)).text, before.text);
}

async function visit(tab) {
  await tab.send("Page.navigate", { url: site });
  await until("the portrait is drawn", () => tab.run(() => window.canvases?.size > 0));
}

function playing(flags, steps) {
  return withTab(flags, async tab => {
    await tab.send("Page.addScriptToEvaluateOnNewDocument", { source: `(${watchCanvases})()` });
    await visit(tab);
    await steps(tab);
  });
}

const choose = (tab, tool) => tab.click('[role="tab"]', tool);

async function use(tab, tool, row) {
  await choose(tab, tool);
  await tab.click(".stage", "", 40.5 / 80, (row + 0.5) / 100);
  await choose(tab, tool);
}

const [hat, mouth] = [22, 57];

async function applySolvent(tab) {
  await tab.run(() => {
    for (const box of document.querySelectorAll(".patch input")) box.click();
    const count = document.querySelector(".commit select");
    count.value = "6";
    count.dispatchEvent(new Event("change", { bubbles: true }));
  });
  await tab.click(".commit button");
  await tab.click("dialog button", "Apply the solvent");
}

async function restartGpu(tab) {
  await tab.run(() => (losses = 0));
  await tab.sendToBrowser("Browser.crashGpuProcess");
  await until("a canvas is lost", () => tab.run(() => losses > 0));
}

async function anOpenCase(tab) {
  await use(tab, "Pinprick", hat);
  const before = await look(tab);
  assert.equal(before.pictures.length, 6);
  await restartGpu(tab);
  await expectAgain(tab, before);

  await use(tab, "X-ray", hat);
  const scanned = await look(tab);
  await visit(tab);
  await choose(tab, "X-ray");
  await expectAgain(tab, scanned);
}

async function theArchive(tab) {
  await applySolvent(tab);
  await tab.click("button", "Skip to the end");
  await tab.click(".history button", "Smirk");
  const before = await look(tab);
  await restartGpu(tab);
  await expectAgain(tab, before);
}

for (const scene of [anOpenCase, theArchive]) {
  await playing(onGpu, scene).then(
    () => console.log(`passed: ${scene.name}`),
    error => {
      console.log(`FAILED: ${scene.name}: ${error.message}`);
      process.exitCode = 1;
    },
  );
}
