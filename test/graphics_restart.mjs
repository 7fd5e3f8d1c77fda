#!/usr/bin/env node
// When a browser's graphics restart, it wipes every canvas, and the page has to paint them again.
import assert from "node:assert/strict";
import { isDeepStrictEqual } from "node:util";
import { withGame } from "./lib/chromium.mjs";

// Crashes Chromium's graphics process, and waits until it has given every canvas back.
async function restartGraphics(game) {
  await game.run(() => {
    window.notRestored = new Set(document.querySelectorAll("canvas"));
    addEventListener("contextrestored", (event) => notRestored.delete(event.target), { capture: true });
  });

  await game.sendToBrowser("Browser.crashGpuProcess");
  await game.until("the canvases are restored", () => game.run(() => notRestored.size === 0));
  await game.settle();
}

async function draw(game, ...cells) {
  const points = await game.pointsOf(cells);
  await game.point("mouse", "press", points[0]);
  for (const point of points.slice(1)) await game.point("mouse", "move", point);
  await game.point("mouse", "lift", points.at(-1));
  await game.settle();
}

// Each of these is a place on a canvas that has paint. The portrait's is its middle.
const samples = {
  floor: ["#scenery", [20, 30]],
  wardrobe: ["#scenery", [32, 6]],
  bed: ["#scenery", [73, 57]],
  circle: ["#chalk", [80, 35]],
  chalk: ["#chalk", [40, 60]],
  portrait: ["li canvas", [80, 80]],
};

async function paintedSamples(game) {
  const painted = [];
  for (const [name, place] of Object.entries(samples)) {
    if ((await game.colorAt(...place))[3] > 0) painted.push(name);
  }

  return painted;
}

async function comesBackInTheEvening(game) {
  await game.open();
  await draw(game, [40, 40], [40, 80]);
  await restartGraphics(game);
  assert.deepEqual(await paintedSamples(game), Object.keys(samples));
  assert.equal(await game.text("#chalk-left"), "277.0 inches");
  assert.equal(await game.text("#score strong"), "106");
  await game.click("Undo");
  assert.equal(await game.text("#chalk-left"), "320.0 inches");
}

async function comesBackAtNight(game) {
  const atNight = Object.keys(samples).filter((name) => name !== "circle");
  await game.open();
  await draw(game, [40, 40], [40, 80]);
  await game.click("Blow out the candle");
  await restartGraphics(game);
  assert.deepEqual(await paintedSamples(game), atNight);

  await game.until("the night ends", () => game.text(".verdict"));
  await restartGraphics(game);
  assert.deepEqual(await paintedSamples(game), atNight);
  assert.equal(await game.text(".verdict p"), "Grub got to the bed at 1:46 am, 254 minutes short of dawn.");
  assert.equal((await game.colorAt("#action", [70, 46]))[3], 255, "Grub isn't on the bed");
}

// A digest of the pixels of each canvas on the page, whatever it's for.
function pictures(game) {
  return game.run(() =>
    Promise.all(
      [...document.querySelectorAll("canvas")].map(async (canvas) => {
        const pen = new OffscreenCanvas(canvas.width, canvas.height).getContext("2d", { willReadFrequently: true });
        pen.drawImage(canvas, 0, 0);
        const digest = await crypto.subtle.digest("SHA-1", pen.getImageData(0, 0, canvas.width, canvas.height).data);
        return `${canvas.id} ${new Uint32Array(digest).join("")}`;
      }),
    ),
  );
}

// The ending of a night takes a second to play.
async function stillPictures(game) {
  let latest = await pictures(game);
  await game.until("the pictures keep still", async () => {
    await game.settle();
    const earlier = latest;
    latest = await pictures(game);
    return isDeepStrictEqual(latest, earlier);
  });

  return latest;
}

async function everyPictureComesBack(game) {
  const scenes = {
    "four imps and a hint": async () => {
      for (const button of ["Study", "Peek at your master's notes"]) await game.click(button);
    },
    "a stroke that's being held": async () => {
      const [from, to] = await game.pointsOf([[40, 40], [40, 80]]);
      await game.point("mouse", "press", from);
      await game.point("mouse", "move", to);
    },
    "a verdict": async () => {
      await game.point("mouse", "lift", (await game.pointsOf([[40, 80]]))[0]);
      for (const button of ["Blow out the candle", "Skip to the end"]) await game.click(button);
    },
    "a room that's being furnished": async () => {
      for (const button of ["Spare Room", "Furnish"]) await game.click(button);
      await draw(game, [20, 20], [50, 40]);
      await game.click("Mousehole");
      await draw(game, [150, 60]);
    },
  };

  await game.open({ isStill: true });
  for (const [name, setScene] of Object.entries(scenes)) {
    await setScene();
    const before = await stillPictures(game);
    const words = await game.text("main");
    await restartGraphics(game);
    assert.deepEqual(await pictures(game), before, `a restart changed a picture of ${name}`);
    assert.equal(await game.text("main"), words);
  }
}

await withGame(async (game) => {
  await everyPictureComesBack(game);
  await comesBackInTheEvening(game);
  await comesBackAtNight(game);
});
