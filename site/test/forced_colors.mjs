#!/usr/bin/env node
// A page test can't force colors, or see what's painted, so this looks at Chromium's own pictures.
import assert from "node:assert/strict";
import { withChromium } from "./support/chromium.mjs";

const forced = { "forced-colors": "active" };
const inGold = "That rewrote the story. What changed is marked in gold.";
const inNoColor = "That rewrote the story. What changed is marked.";

const status = (tab) => tab.run(() => document.querySelector(".controls p").textContent);

// The words of each match that would look different if it hadn't been given a mark's class.
async function visiblyMarked(tab, selector) {
  const marked = [];
  const count = await tab.run((selector) => {
    window.matches = [...document.querySelectorAll(selector)].filter((it) => it.textContent.trim());
    return matches.length;
  }, selector);

  for (let index = 0; index < count; index++) {
    const { words, classes, clip } = await tab.run((index) => {
      const element = matches[index];
      element.scrollIntoView({ block: "center" });
      const { x, y, width, height } = element.getBoundingClientRect();
      const clip = { x: x + scrollX, y: y + scrollY, width, height, scale: 1 };
      return { words: element.textContent.trim(), classes: element.className, clip };
    }, index);

    const pictureWith = async (classes) => {
      await tab.run((index, classes) => (matches[index].className = classes), index, classes);
      return (await tab.send("Page.captureScreenshot", { clip })).data;
    };
    const unmarked = await pictureWith(classes.replace(/\b(rewritten|changed)\b/, ""));
    if (unmarked !== (await pictureWith(classes))) marked.push(words);
  }

  return marked;
}

async function checkTheCall(openTab, media, expectedStatus) {
  const tab = await openTab(media);
  await tab.click("Face Nell’s message");
  await tab.click("Call her, without listening");
  assert.deepEqual(await visiblyMarked(tab, ".phrase > span"), [
    "called my sister",
    "a message that I never needed to play",
    "came home to make up the spare bed",
  ]);
  assert.equal(await status(tab), expectedStatus);
}

// A hurry, a decision and a change of mind, which mark phrases, plain words, a line of an outcome
// and the sentence over the picture. The colors are switched while the page is open.
async function checkEveryMark(openTab, scheme) {
  const tab = await openTab({});
  const steps = [
    ["took the lane", "came to a green gate", "a neighbor", "Hurry home"],
    ["Hold the ladder for her", "Face Nell’s message", "Call her, without listening"],
    ["Ask about that morning"],
  ];
  for (const labels of steps) {
    for (const label of labels) await tab.click(label);
    await tab.setMedia({ "prefers-color-scheme": scheme });
    const [marks, usualStatus] = [await visiblyMarked(tab, ".rewritten, .changed"), await status(tab)];
    assert.ok(marks.length > 2);
    await tab.setMedia({ "prefers-color-scheme": scheme, ...forced });
    assert.deepEqual(await visiblyMarked(tab, ".rewritten, .changed"), marks);
    assert.equal(await status(tab), usualStatus.replace(inGold, inNoColor));
  }
}

await withChromium(async (openTab) => {
  for (const scheme of ["light", "dark"]) await checkEveryMark(openTab, scheme);
  await checkTheCall(openTab, {}, inGold);
  await checkTheCall(openTab, forced, inNoColor);
});
