// Calls the package from JavaScript. LIBRARY is the index.js of a build for js or for wasm.
import assert from "node:assert/strict";
import { readFileSync } from "node:fs";
import { test } from "node:test";
import { pathToFileURL } from "node:url";

const library = pathToFileURL(process.env.LIBRARY).href;
const { InvalidLabels, Network } = await import(library);

// Runs README.md's JavaScript example, and returns the check that it shows.
async function readmeCheck() {
  const readme = readFileSync(new URL("../../README.md", import.meta.url), "utf8");
  const example = readme.match(/```js\n(.*?)```/s);
  assert.ok(example, "README.md should show a check for names");
  const source = example[1].replace("stet-backbone", library) + "export { checked };";
  return (await import(`data:text/javascript,${encodeURIComponent(source)}`)).checked;
}

// Returns the source, target and weight of each pair, given each membership's item and group.
function pairs(rows) {
  return Network.fromMemberships(rows.map(([item, group]) => ({ item, group })))
    .survivors(1)
    .map((pair) => [pair.source, pair.target, pair.weight]);
}

test("half a surrogate pair is read as U+FFFD, so different names merge", () => {
  assert.deepEqual(pairs([["ann", "g\ud83d"], ["bo", "g\ud83c"]]), [["ann", "bo", 1]]);
  assert.deepEqual(pairs([["ann\ud83d", "g"], ["bo", "g"]]), [["ann\ufffd", "bo", 1]]);
});

test("README.md's check stops half an emoji, and lets a whole one through", async () => {
  const checked = await readmeCheck();
  assert.throws(() => checked("g\ud83d"), RangeError);
  assert.equal(checked("g😀"), "g😀");
});

test("a name that really holds U+FFFD is like any other", async () => {
  const checked = await readmeCheck();
  assert.deepEqual(pairs([[checked("M\ufffdller"), "g"], ["bo", "g"]]), [["M\ufffdller", "bo", 1]]);
});

test("the check stops just the names that wouldn't come back unchanged", async () => {
  const checked = await readmeCheck();
  const units = ["", "g", "\0", "\ud7ff", "\ud800", "\udbff", "\udc00", "\udfff", "\ufeff", "\ufffd"];
  for (const name of units.flatMap((a) => units.flatMap((b) => units.map((c) => a + b + c)))) {
    const [edge] = Network.fromEdges([{ source: name, target: "other", weight: 1 }]).survivors(1);
    const [pair] = pairs([[name, name], ["other", name]]);
    assert.ok(pair.includes(edge.source));
    if (edge.source === name) {
      assert.equal(checked(name), name);
    } else {
      assert.throws(() => checked(name), RangeError);
      assert.equal(edge.source, name.replace(/\p{Surrogate}/gu, "\ufffd"));
    }
  }
});

// Scores README.md's beach and city baskets by store, with no label for the basket that's named.
function byStore(unlabelled) {
  const baskets = Array.from({ length: 20 }).flatMap((_, n) => [
    [`beach ${n}`, ["sunscreen", "towel"]],
    [`city ${n}`, n < 10 ? ["pasta", "sauce"] : ["bread"]],
  ]);
  const memberships = baskets.flatMap(([group, items]) => items.map((item) => ({ item, group })));
  const stores = baskets
    .filter(([group]) => group !== unlabelled)
    .map(([group]) => ({ group, label: group.split(" ")[0] }));
  return Network.fromStratifiedMemberships(memberships, { tag: "by_label", value: stores });
}

test("by store, only the pasta and the sauce are a surprise", () => {
  const network = byStore();
  const [pair, ...others] = network.survivors(0.05);
  assert.deepEqual([pair.source, pair.target, pair.weight, others], ["pasta", "sauce", 10, []]);
  for (const [actual, expected] of [
    [pair.pValue, 1 / 184756],
    [pair.adjustedPValue, 10 / 184756],
    [pair.expectedShared, 5],
  ]) {
    assert.ok(Math.abs(actual - expected) <= expected * 1e-9, `${actual} should be ${expected}`);
  }
  assert.deepEqual(network.survivorsWithLeastWeight(0.05, 11), []);
});

test("a group without a label is refused by name", () => {
  assert.throws(
    () => byStore("city 7"),
    (error) => error instanceof InvalidLabels && error.message.includes('"city 7"'),
  );
});
