#!/usr/bin/env node
// A pen's tap pays at once, for the spot that it lands on. A page test has no pen.
import assert from "node:assert/strict";
import { serveSite, until, withTab } from "./support/chromium.mjs";

const site = await serveSite();

// The pins are given by column and row, in the order that they were bought.
function easel() {
  const pins = [...document.querySelectorAll(".pin:not(.aim)")].map(({ style }) => [
    Math.floor(parseFloat(style.left) * 0.8),
    Math.floor(parseFloat(style.top)),
  ]);
  const purse = document.querySelector(".purse").textContent;
  return { pins, purse, hasButton: document.querySelector(".pay") !== null };
}

await withTab(["--disable-gpu"], async tab => {
  await tab.send("Page.navigate", { url: site });
  await until("the easel is there", () => tab.run(() => !!document.querySelector(".stage")));
  await tab.click('[role="tab"]', "Pinprick");
  const pins = [];
  for (const [column, row, purse] of [[40, 22, "14 florins left"], [40, 57, "13 florins left"]]) {
    await tab.tapWithPen(".stage", (column + 0.5) / 80, (row + 0.5) / 100);
    pins.push([column, row]);
    assert.deepEqual(await tab.run(easel), { pins, purse, hasButton: false });
  }
});
