// Checks README.md's sizes for JavaScript and Wasm, and what it says happens beyond them. The gate
// leaves it out, since it takes about 10 minutes and 7 GB. Run test/hosts.sh to build both packages,
// and then run this with node.
import assert from "node:assert/strict";
import { spawnSync } from "node:child_process";
import { readFileSync } from "node:fs";

// Scores every pair of enough nodes, and makes each kind of call.
async function run(target, input, millions, returned) {
  const { Aborted, Network } = await import(`../tmp/hosts/${target}/index.js`);
  const names = Array.from({ length: Math.ceil(Math.sqrt(2e6 * millions)) }, (_, at) => `${at}`);
  const edgesTo = (source, at) =>
    names.slice(0, at).map((target) => ({ source, target, weight: 1 + Math.random() }));
  try {
    const network =
      input === "pairs"
        ? Network.fromMemberships(names.map((item) => ({ item, group: "all" })))
        : Network.fromEdges(names.flatMap(edgesTo));
    network.curve(true);
    network.survivorsWithLeastWeight(0.05, 1.5, true);
    if (returned === "all") assert.equal(network.survivors(1).length, network.edgeCount());
    console.log("fits");
  } catch (error) {
    if (!(error instanceof Aborted)) throw error;
    assert.equal(Network.fromEdges([{ source: "a", target: "b", weight: 1 }]).edgeCount(), 1);
    console.log("throws");
  }
}

// Each run has its own process, since it may end it.
function check(expected, ...args) {
  const start = Date.now();
  const options = ["--max-old-space-size=4096", process.argv[1], ...args];
  const { stdout, stderr } = spawnSync(process.execPath, options, { encoding: "utf8" });
  const outcome = stderr.includes("heap out of memory") ? "ends the process" : stdout.trim();
  console.log(`${args.join(" ")}: ${outcome}, after ${(Date.now() - start) / 1000} s`);
  assert.equal(outcome, expected, stderr);
}

function checkReadme() {
  const readme = readFileSync(new URL("../README.md", import.meta.url), "utf8");
  for (const [title, input, returned] of [
    ["Pairs of items that fit", "pairs", "few"],
    ["Pairs that fit if a call returns them all", "pairs", "all"],
    ["Weighted edges that fit", "edges", "few"],
    ["Weighted edges that fit if a call returns them all", "edges", "all"],
  ]) {
    const row = readme.match(`\\| ${title} \\| (\\d+) million \\| (\\d+) million \\|`);
    assert.ok(row, `README.md should have a row for: ${title}`);
    check("fits", "js", input, row[1], returned);
    check("fits", "wasm", input, row[2], returned);
  }

  // This is the group of 10,000 items.
  check("ends the process", "js", "pairs", "50", "few");
  check("throws", "wasm", "pairs", "50", "few");
}

if (process.argv.length > 2) {
  await run(...process.argv.slice(2));
} else {
  checkReadme();
}
