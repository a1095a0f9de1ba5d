// Calls the package from JavaScript. LIBRARY is the index.js of a build for js or for wasm.
import assert from "node:assert/strict";
import { readFileSync } from "node:fs";
import { test } from "node:test";
import { pathToFileURL } from "node:url";

const library = pathToFileURL(process.env.LIBRARY).href;
const { Network } = await import(library);

// Runs README.md's JavaScript example, and returns the check that it shows.
async function readmeCheck() {
  const readme = readFileSync(new URL("../../README.md", import.meta.url), "utf8");
  const example = readme.match(/```js\n(.*?)```/s);
  assert.ok(example, "README.md should show a check for names");
  const source = example[1].replace("stet-backbone", library) + "export { checked };";
  return (await import(`data:text/javascript,${encodeURIComponent(source)}`)).checked;
}

// Returns the source, target and weight of each pair, given each membership's item and group.
function pairs(rows) {
  return Network.fromMemberships(rows.map(([item, group]) => ({ item, group })))
    .survivors(1)
    .map((pair) => [pair.source, pair.target, pair.weight]);
}

test("half a surrogate pair is read as U+FFFD, so different names merge", () => {
  assert.deepEqual(pairs([["ann", "g\ud83d"], ["bo", "g\ud83c"]]), [["ann", "bo", 1]]);
  assert.deepEqual(pairs([["ann\ud83d", "g"], ["bo", "g"]]), [["ann\ufffd", "bo", 1]]);
});

test("README.md's check stops half an emoji, and lets a whole one through", async () => {
  const checked = await readmeCheck();
  assert.throws(() => checked("g\ud83d"), RangeError);
  assert.equal(checked("g😀"), "g😀");
});

test("a name that really holds U+FFFD is like any other", async () => {
  const checked = await readmeCheck();
  assert.deepEqual(pairs([[checked("M\ufffdller"), "g"], ["bo", "g"]]), [["M\ufffdller", "bo", 1]]);
});

test("the check stops just the names that wouldn't come back unchanged", async () => {
  const checked = await readmeCheck();
  const units = ["", "g", "\0", "\ud7ff", "\ud800", "\udbff", "\udc00", "\udfff", "\ufeff", "\ufffd"];
  for (const name of units.flatMap((a) => units.flatMap((b) => units.map((c) => a + b + c)))) {
    const [edge] = Network.fromEdges([{ source: name, target: "other", weight: 1 }]).survivors(1);
    const [pair] = pairs([[name, name], ["other", name]]);
    assert.ok(pair.includes(edge.source));
    if (edge.source === name) {
      assert.equal(checked(name), name);
    } else {
      assert.throws(() => checked(name), RangeError);
      assert.equal(edge.source, name.replace(/\p{Surrogate}/gu, "\ufffd"));
    }
  }
});
