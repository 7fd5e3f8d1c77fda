#!/usr/bin/env node
// A busy browser reports several of a pointer's moves in one event, which mustn't change the line.
import assert from "node:assert/strict";
import { setTimeout as sleep } from "node:timers/promises";
import { withGame } from "./lib/chromium.mjs";

// A cell is little more than two pixels wide here.
const phone = { width: 390, height: 800 };

// Every cell on the way through these corners, which are joined by level or upright lines.
function cellsThrough(first, ...corners) {
  const cells = [first];
  for (const [toAcross, toDown] of corners) {
    let [across, down] = cells.at(-1);
    while (across !== toAcross || down !== toDown) {
      across += Math.sign(toAcross - across);
      down += Math.sign(toDown - down);
      cells.push([across, down]);
    }
  }

  return cells;
}

// Drags through the cells, and keeps the page busy for `batchSize()` moves at a time.
async function drag(game, pointer, cells, batchSize) {
  const [start, ...moves] = await game.pointsOf(cells);
  const end = moves.at(-1);
  await game.run(() => {
    window.wasBatched = false;
    addEventListener("pointermove", (event) => (wasBatched ||= event.getCoalescedEvents().length > 1));
  });

  await game.point(pointer, "press", start);
  let shouldBeBatched = false;
  while (moves.length > 0) {
    const batch = moves.splice(0, batchSize());
    if (batch.length > 1) {
      shouldBeBatched = true;
      game.run((time) => {
        const end = performance.now() + time;
        while (performance.now() < end);
      }, 60 + 4 * batch.length);
      await sleep(20);
    }

    await Promise.all(batch.map((point) => game.point(pointer, "move", point)));
  }

  await game.point(pointer, "lift", end);
  await game.settle();
  assert.equal(await game.run(() => wasBatched), shouldBeBatched, "the browser didn't batch the moves as asked");
}

async function goesRoundCorners(game, pointer) {
  for (const size of [1, 10, 125]) {
    await game.open();
    await drag(game, pointer, cellsThrough([56, 15], [56, 80], [106, 80], [106, 90]), () => size);
    assert.deepEqual(
      [pointer, size, await game.text("#chalk-left"), await game.text(".arrival"), await game.showsChalk([56, 78])],
      [pointer, size, "198.2 inches", "5:09 am", true],
    );
  }
}

// Whole numbers from 0 up to a limit, which are the same on every run.
function randomNumbers(seed) {
  return (limit) => {
    seed = (seed * 48271) % 2147483647;
    return seed % limit;
  };
}

// A hand that curls, shakes, rests and darts, to the right of the bed, and may leave the room.
function wander(below) {
  const cells = [[135, 60]];
  while (cells.length < 40) {
    const step = [below(5) - 2, below(5) - 2];
    for (let left = 1 + below(7); left > 0; left--) {
      const [across, down] = cells.at(-1);
      cells.push([Math.min(Math.max(across + step[0], 100), 163), Math.min(Math.max(down + step[1], 36), 84)]);
    }
  }

  return cells;
}

// The cells of the Garret's only stroke. Each digit is a step, laid out as on a telephone.
async function savedLine(game) {
  const { drawings } = JSON.parse(await game.run(() => localStorage.progress));
  const [across, down, steps] = new Map(drawings).get("garret").split(",");
  const cells = [[Number(across), Number(down)]];
  for (const digit of steps) {
    cells.push([cells.at(-1)[0] + ((digit - 1) % 3) - 1, cells.at(-1)[1] + Math.floor((digit - 1) / 3) - 1]);
  }

  return cells;
}

async function followsAnyHand(game, pointer, seed) {
  const below = randomNumbers(seed);
  const hand = wander(below);
  const lines = [];
  for (const batchSize of [() => 1, () => 1 + below(20)]) {
    await game.open(pointer === "finger" ? phone : {});
    await drag(game, pointer, hand, batchSize);
    lines.push(await savedLine(game));
  }

  const [unhurried, batched] = lines;
  assert.deepEqual(batched, unhurried, `batches changed the ${pointer}'s line, with seed ${seed}`);
  for (const [across, down] of hand) {
    const isNear = ([x, y]) => Math.hypot(x - Math.min(across, 159), y - down) < 3;
    assert(batched.some(isNear), `the ${pointer}'s line missed (${across},${down}), with seed ${seed}`);
  }
}

// The rag takes the last stroke that it passed over, even in the middle of a batch.
async function rubsOutInPassing(game, pointer) {
  await game.open();
  await drag(game, pointer, cellsThrough([40, 40], [40, 42]), () => 1);
  await game.click("Rag");
  await drag(game, pointer, cellsThrough([30, 30], [30, 40], [50, 40], [50, 30]), () => 40);
  assert.equal(await game.text("#chalk-left"), "320.0 inches");
}

await withGame(async (game) => {
  for (const pointer of ["mouse", "finger"]) {
    for (const seed of [2027, 10801, 90210, 777777]) await followsAnyHand(game, pointer, seed);
    await goesRoundCorners(game, pointer);
    await rubsOutInPassing(game, pointer);
  }
});
