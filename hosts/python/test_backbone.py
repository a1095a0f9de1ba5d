"""Calls the package from Python, whose exact integers also check its p-values."""

import math
import random
import unittest

from stet_backbone import Correction, Edge, InvalidArgument, InvalidEdge, Membership, Network


class BackboneTest(unittest.TestCase):
    def test_weights_and_marks_arrive_unchanged(self):
        edges = [Edge("a", "b", 1000 / 3), Edge("c", "a", 0.1 + 0.2)]
        with Network.from_edges(edges) as network:
            kept = network.survivors(0.05, preserve_connectivity=True)
            self.assertEqual([Edge(e.source, e.target, e.weight) for e in kept], edges)
            self.assertEqual([e.is_connector for e in kept], [False, True])
            self.assertEqual([point.edges for point in network.curve()], [0, 1, 2])

    def test_bad_input_is_refused(self):
        with self.assertRaisesRegex(InvalidEdge, 'from "a" to "b" has the weight -1'):
            Network.from_edges([Edge("a", "b", -1)])
        for threshold in [-0.01, -5e-324, 1 + 2**-52, 5, math.nan]:
            with self.assertRaises(InvalidArgument):
                Network.from_edges([]).survivors(threshold)

    def test_shared_groups_match_exact_arithmetic(self):
        rng = random.Random(1)
        groups_of = {str(item): set(rng.sample(range(600), rng.randint(1, 600))) for item in range(30)}
        groups_of |= {f"first {size}": set(range(size)) for size in [1, 30, 200, 300, 600]}
        memberships = [Membership(item, str(g)) for item, groups in groups_of.items() for g in groups]
        pairs = Network.from_memberships(memberships, Correction.bonferroni).survivors(1)

        self.assertEqual(
            sorted((pair.source, pair.target) for pair in pairs),
            sorted((a, b) for a in groups_of for b in groups_of if a < b and groups_of[a] & groups_of[b]),
        )
        for pair in pairs:
            first, second = groups_of[pair.source], groups_of[pair.target]
            shared = len(first & second)
            ways = sum(
                math.comb(len(first), count) * math.comb(600 - len(first), len(second) - count)
                for count in range(shared, len(second) + 1)
            )
            p_value = ways / math.comb(600, len(second))
            adjusted = min(1, p_value * math.comb(len(groups_of), 2))
            self.assertEqual(pair.weight, shared)
            self.assertAlmostEqual(pair.p_value / p_value, 1, places=13)
            self.assertAlmostEqual(pair.adjusted_p_value / adjusted, 1, places=13)
