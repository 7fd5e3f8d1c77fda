#!/usr/bin/env node
// A busy browser reports several of a pointer's moves in one event, which mustn't change the line.
import assert from "node:assert/strict";
import { setTimeout as sleep } from "node:timers/promises";
import { withGame } from "./lib/chromium.mjs";

// Every cell on the way through these corners, which are joined by level or upright lines.
function cellsThrough(first, ...corners) {
  const cells = [first];
  for (const [toAcross, toDown] of corners) {
    let [across, down] = cells.at(-1);
    while (across !== toAcross || down !== toDown) {
      across += Math.sign(toAcross - across);
      down += Math.sign(toDown - down);
      cells.push([across, down]);
    }
  }

  return cells;
}

// Drags through the cells, and keeps the page busy for `batchSize()` moves at a time.
async function drag(game, pointer, cells, batchSize) {
  const [start, ...moves] = await game.pointsOf(cells);
  const end = moves.at(-1);
  await game.run(() => {
    window.wasBatched = false;
    addEventListener("pointermove", (event) => (wasBatched ||= event.getCoalescedEvents().length > 1));
  });

  await game.point(pointer, "press", start);
  let shouldBeBatched = false;
  while (moves.length > 0) {
    const batch = moves.splice(0, batchSize());
    if (batch.length > 1) {
      shouldBeBatched = true;
      game.run((time) => {
        const end = performance.now() + time;
        while (performance.now() < end);
      }, 60 + 4 * batch.length);
      await sleep(20);
    }

    await Promise.all(batch.map((point) => game.point(pointer, "move", point)));
  }

  await game.point(pointer, "lift", end);
  await game.settle();
  assert.equal(await game.run(() => wasBatched), shouldBeBatched, "the browser didn't batch the moves as asked");
}

async function goesRoundCorners(game, pointer) {
  for (const size of [1, 10, 125]) {
    await game.open();
    await drag(game, pointer, cellsThrough([56, 15], [56, 80], [106, 80], [106, 90]), () => size);
    assert.deepEqual(
      [pointer, size, await game.text("#chalk-left"), await game.text(".arrival"), await game.showsChalk([56, 78])],
      [pointer, size, "198.2 inches", "5:09 am", true],
    );
  }
}

await withGame(async (game) => {
  for (const pointer of ["mouse", "finger"]) {
    await goesRoundCorners(game, pointer);
  }
});
