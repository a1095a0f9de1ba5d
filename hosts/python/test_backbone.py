"""Calls the package from Python, whose exact integers also check its p-values."""

import math
import random
import re
import sys
import unittest
from fractions import Fraction

from stet_backbone import Correction, Edge, InvalidArgument, InvalidEdge, Membership, Network
from stet_backbone import GroupLabel, InvalidLabels, LabelFlaw, Strata


class BackboneTest(unittest.TestCase):
    def test_weights_and_marks_arrive_unchanged(self):
        edges = [Edge("a", "b", 1000 / 3), Edge("c", "a", 0.1 + 0.2)]
        with Network.from_edges(edges) as network:
            kept = network.survivors(0.05, preserve_connectivity=True)
            self.assertEqual([Edge(e.source, e.target, e.weight) for e in kept], edges)
            self.assertEqual([e.is_connector for e in kept], [False, True])
            self.assertEqual([e.expected_shared for e in kept], [None, None])
            self.assertEqual([point.edges for point in network.curve()], [0, 1, 2])

    def test_an_integer_weight_is_rounded_to_a_float(self):
        [kept] = Network.from_edges([Edge("a", "b", 2**53 + 1)]).survivors(1)
        self.assertEqual(kept.weight, 2**53)

    def test_bad_input_is_refused(self):
        with self.assertRaisesRegex(InvalidEdge, 'from "a" to "b" has the weight -1'):
            Network.from_edges([Edge("a", "b", -1)])
        for threshold in [-0.01, -5e-324, 1 + 2**-52, 5, math.nan]:
            with self.assertRaises(InvalidArgument):
                Network.from_edges([]).survivors(threshold)

    def test_a_least_weight_leaves_light_edges_out(self):
        edges = [Edge("a", "b", 980), Edge("a", "c", 20), Edge("d", "e", 99), Edge("d", "f", 1)]
        network = Network.from_edges(edges)
        self.assertEqual(network.survivors_with_least_weight(0.1, 99), network.survivors(0.1))
        self.assertEqual(network.survivors_with_least_weight(0.1, 100), network.survivors(0.1)[1:])
        joined = network.survivors_with_least_weight(0.1, least_weight=100, preserve_connectivity=True)
        self.assertEqual([e.is_connector for e in joined], [True, False, True, True])
        curve = network.curve_with_least_weight(100)
        self.assertEqual([point.weight_share for point in curve], [0, 980 / 1100, 980 / 1100])

    def test_true_is_a_least_weight_of_one(self):
        network = Network.from_edges([Edge("a", "b", 1), Edge("b", "c", 0.5)])
        self.assertEqual(network.curve_with_least_weight(True), network.curve_with_least_weight(1))
        self.assertEqual([e.weight for e in network.survivors_with_least_weight(1, True)], [1])

    def test_a_bad_least_weight_is_refused(self):
        network = Network.from_edges([Edge("a", "b", 1)])
        for least_weight in [-1, -5e-324, math.inf, math.nan]:
            with self.assertRaises(InvalidArgument):
                network.survivors_with_least_weight(0.05, least_weight)
            with self.assertRaises(InvalidArgument):
                network.curve_with_least_weight(least_weight)

    def test_a_refusal_gives_no_false_limit(self):
        network = Network.from_edges([Edge("a", "b", 1)])
        largest = sys.float_info.max
        for call, limits in [
            (lambda weight: network.survivors_with_least_weight(0.05, weight), {0, largest}),
            (network.curve_with_least_weight, {0, largest}),
            (lambda weight: Network.from_edges([Edge("a", "b", weight)]), {0, largest}),
            (network.survivors, {0, 1}),
        ]:
            for limit in limits:
                call(limit)
            for bad in [-1, math.inf, math.nan]:
                with self.assertRaises((InvalidArgument, InvalidEdge)) as refusal:
                    call(bad)
                numbers = re.findall(r"(?<![\w.])-?\d+(?:\.\d+)?(?:e[+-]?\d+)?", str(refusal.exception))
                self.assertEqual(set(map(float, numbers)) - limits - {bad}, set(), refusal.exception)

    def test_a_name_may_hold_the_replacement_character(self):
        network = Network.from_memberships([Membership("M\ufffdller", "g"), Membership("bo", "g")])
        self.assertEqual([(e.source, e.target, e.weight) for e in network.survivors(1)], [("M\ufffdller", "bo", 1)])

    def test_shared_groups_match_exact_arithmetic(self):
        rng = random.Random(1)
        groups_of = {str(item): set(rng.sample(range(600), rng.randint(1, 600))) for item in range(30)}
        groups_of |= {f"first {size}": set(range(size)) for size in [1, 30, 200, 300, 600]}
        memberships = [Membership(item, str(g)) for item, groups in groups_of.items() for g in groups]
        pairs = Network.from_memberships(memberships, Correction.bonferroni).survivors(1)

        self.assertEqual(
            sorted((pair.source, pair.target) for pair in pairs),
            sorted((a, b) for a in groups_of for b in groups_of if a < b and groups_of[a] & groups_of[b]),
        )
        for pair in pairs:
            first, second = groups_of[pair.source], groups_of[pair.target]
            shared = len(first & second)
            ways = sum(
                math.comb(len(first), count) * math.comb(600 - len(first), len(second) - count)
                for count in range(shared, len(second) + 1)
            )
            p_value = ways / math.comb(600, len(second))
            adjusted = min(1, p_value * math.comb(len(groups_of), 2))
            self.assertEqual(pair.weight, shared)
            self.assertAlmostEqual(pair.p_value / p_value, 1, places=13)
            self.assertAlmostEqual(pair.adjusted_p_value / adjusted, 1, places=13)

    def test_bad_labels_are_refused(self):
        labels = [GroupLabel("1", "x"), GroupLabel("1", "y")]
        for given, flaw in [([], LabelFlaw.no_label), (labels, LabelFlaw.several_labels)]:
            with self.assertRaisesRegex(InvalidLabels, 'the group "1" has') as refusal:
                Network.from_stratified_memberships([Membership("a", "1")], Strata.by_label(given))
            self.assertEqual((refusal.exception.group, refusal.exception.flaw), ("1", flaw))

    def test_strata_match_exact_arithmetic(self):
        rng = random.Random(2)
        groups_of = {str(item): set(rng.sample(range(1000), rng.randint(1, 1000))) for item in range(6)}
        groups_of |= {f"first {size}": set(range(size)) for size in [1, 30, 300, 490, 500, 1000]}
        memberships = [Membership(item, str(g)) for item, groups in groups_of.items() for g in groups]
        labels = [GroupLabel(str(g), str(g % 3)) for g in range(1000)]
        size_of = [sum(g in groups for groups in groups_of.values()) for g in range(1000)]
        solo = {g for g in range(1000) if size_of[g] == 1}

        for choice, key, left_out in [
            (Strata.by_size, lambda g: size_of[g], solo),
            (Strata.by_label(labels), lambda g: g % 3, set()),
            (Strata.by_both(labels), lambda g: (g % 3, size_of[g]), solo),
        ]:
            strata = [{g for g in range(1000) if key(g) == k} for k in set(map(key, range(1000)))]
            network = Network.from_stratified_memberships(memberships, choice)
            self.assertEqual(network.stratum_count(), len(strata))
            self.assertEqual(network.lone_group_count(), sum(len(groups) == 1 for groups in strata))
            for pair in network.survivors(1):
                first, second = groups_of[pair.source], groups_of[pair.target]
                ways = ways_to_share([groups - left_out for groups in strata], first, second)
                p_value = Fraction(sum(ways[len(first & second) :]), sum(ways))
                mean = Fraction(sum(count * n for count, n in enumerate(ways)), sum(ways))
                self.assertEqual(pair.weight, len(first & second))
                self.assertAlmostEqual(pair.p_value / p_value, 1, places=12)
                self.assertAlmostEqual(pair.expected_shared / mean, 1, places=12)

    def test_many_strata_match_exact_arithmetic(self):
        """These pairs share enough groups, in enough strata, to be scored by inversion."""
        rng = random.Random(3)
        hub = set(rng.sample(range(1500), 750))
        groups_of = {
            str(lean): {g for g in range(1500) if rng.random() < (lean if g in hub else 1 - lean)}
            for lean in [0.4, 0.5, 0.55, 0.8, 0.95, 1]
        }
        memberships = [Membership(item, str(g)) for item, groups in groups_of.items() for g in groups]
        label_of = {g: rng.randrange(rng.randint(1, 150)) for g in set.union(*groups_of.values())}
        labels = [GroupLabel(str(g), str(label)) for g, label in label_of.items()]
        strata = [{g for g in label_of if label_of[g] == label} for label in set(label_of.values())]

        for pair in Network.from_stratified_memberships(memberships, Strata.by_label(labels)).survivors(1):
            ways = ways_to_share(strata, groups_of[pair.source], groups_of[pair.target])
            p_value = Fraction(sum(ways[int(pair.weight) :]), sum(ways))
            self.assertAlmostEqual(pair.p_value / p_value, 1, places=11)


def ways_to_share(strata, first, second):
    """Counts the second item's ways of picking so as to share 0 groups, 1 group, and so on."""
    ways = [1]
    for groups in strata:
        ours, theirs = len(first & groups), len(second & groups)
        more = [0] * (len(ways) + min(ours, theirs))
        for count in range(min(ours, theirs) + 1):
            here = math.comb(ours, count) * math.comb(len(groups) - ours, theirs - count)
            for total, before in enumerate(ways):
                more[total + count] += before * here
        ways = more
    return ways
