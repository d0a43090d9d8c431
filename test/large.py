#!/usr/bin/env python3
# Runs large and tangled playbooks through the built program, $PROGRAM. Within the time limit, each
# has to get a counterproposal that can be signed, or be referred if its rules conflict. The others are
# then reviewed with stances on half of their topics, and get a way round each or a deadlock.
# Playbooks of caps are countered in round figures too.
import json, os, random, subprocess, time

rng = random.Random(1)


def at_least(months):
    return {"period": {"at_least": {"months": months}}}


def run(command, deal, *options):
    args = [os.environ["PROGRAM"], command, "playbook.json", "-", *options]
    return subprocess.run(args, input=deal, capture_output=True, text=True, timeout=50)


# At these fees no deposit is a preferred one, and its fallback needs a cap that's too high.
annual_fees = 1_200_000
conflicting_rules = {
    "cap": {"preferred": {"cap": {"at_most": {"amount": 1_000_000}}}},
    "deposit": {
        "preferred": {"cap": {"at_least": {"months_of_fees": 1}, "at_most": {"amount": 50_000}}},
        "fallbacks": [
            {
                "name": "small",
                "accepts": {"cap": {"at_most": {"amount": 50_000}}},
                "requires": {"cap": {"cap": {"at_least": {"months_of_fees": 12}}}, "topic 0": at_least(1)},
            }
        ],
    },
}


# Every preferred term fits the first stance. The others rule out some changes that have to be made.
def check_stances(deal, topics):
    draw = random.Random(len(topics))
    for entries, exit_code in [
        ([{"period": {"at_least": {"days": days}}} for days in (45, 75, 100)], 1),
        (["firm"], 3),
        (["firm"] + [{"period": {"at_most": {"days": days}}} for days in (45, 70)], 3),
    ]:
        with open("stance.json", "w") as file:
            json.dump({topic: draw.choice(entries) for topic in draw.sample(topics, len(topics) // 2)}, file)

        started = time.time()
        reviewed = run("review", deal, "--stance", "stance.json")
        print(f"  with a stance, exit code {exit_code}: {time.time() - started:.2f} s")
        assert reviewed.returncode == exit_code
        assert ("If they moved:" in reviewed.stdout) == (exit_code == 3)


def tangle(topics, protection_count, combination_count, at_least):
    rules = {
        topic: {
            "preferred": at_least(3),
            "fallbacks": [{"name": str(n), "accepts": at_least(n), "requires": {}} for n in (2, 1)],
        }
        for topic in topics
    }
    for _ in range(protection_count):
        topic, protection = rng.sample(topics, 2)
        rng.choice(rules[topic]["fallbacks"])["requires"][protection] = at_least(rng.randint(1, 3))
    combinations = [
        {topic: rng.choice("12") for topic in rng.sample(topics, 2)} for _ in range(combination_count)
    ]
    return rules, combinations


def check(topic_count, document_count, protection_count, combination_count, has_conflict=False, days=(10, 31, 62)):
    topics = [f"topic {n}" for n in range(topic_count)]
    rules, combinations = tangle(topics, protection_count, combination_count, at_least)
    if has_conflict:
        rules.update(conflicting_rules)
    with open("playbook.json", "w") as file:
        json.dump({"currency": "USD", "rules": rules, "never_together": combinations}, file)

    # No term is a preferred one, which is the hardest case for the search.
    documents = [
        {
            "name": str(n),
            "kind": "schedule" if n else "main_agreement",
            "terms": {topic: {"period": {"days": rng.choice(days)}} for topic in topics},
        }
        for n in range(document_count)
    ]
    precedence = [[document["name"]] for document in documents]
    deal = {"currency": "USD", "annual_fees": annual_fees, "precedence": precedence, "documents": documents}

    started = time.time()
    reviewed = run("review", json.dumps(deal))
    print(f"{topic_count} topics, {document_count} documents: {time.time() - started:.2f} s")
    if has_conflict:
        assert reviewed.returncode == 3 and "no counterproposal was found" in reviewed.stdout
        return

    assert reviewed.returncode == 1
    proposed = run("counter", json.dumps(deal))
    assert proposed.returncode == 0 and run("review", proposed.stdout).returncode == 0
    check_stances(json.dumps(deal), topics)


# A month of fees is 100,000. Of its multiples, some are nearest to a figure that's too low.
def check_rounding(topic_count, protection_count, combination_count):
    topics = [f"topic {n}" for n in range(topic_count)]
    rules, combinations = tangle(
        topics, protection_count, combination_count, lambda n: {"cap": {"at_least": {"months_of_fees": n}}}
    )
    with open("playbook.json", "w") as file:
        json.dump({"currency": "USD", "rules": rules, "never_together": combinations}, file)

    terms = {topic: {"cap": {"amount": rng.choice([10, 100_000, 200_000])}} for topic in topics}
    documents = [{"name": "0", "kind": "main_agreement", "terms": terms}]
    deal = json.dumps({"currency": "USD", "annual_fees": annual_fees, "precedence": [["0"]], "documents": documents})
    exact = json.loads(run("counter", deal).stdout)["documents"][0]["terms"]
    for round_to in (7, 140_000, 1_000_000_000):
        started = time.time()
        proposed = run("counter", deal, "--round-to", str(round_to))
        print(f"{topic_count} caps, rounded to {round_to}: {time.time() - started:.2f} s")
        assert proposed.returncode == 0 and run("review", proposed.stdout).returncode == 0
        rounded = json.loads(proposed.stdout)["documents"][0]["terms"]
        assert list(rounded) == list(exact)
        assert all(term["cap"]["amount"] % round_to == 0 for term in rounded.values())


check(topic_count=60, document_count=3, protection_count=120, combination_count=30)
check(topic_count=100, document_count=3, protection_count=200, combination_count=50)
check(topic_count=5000, document_count=20, protection_count=500, combination_count=200)

# With this draw, the conflict is at the edge of the tangle, where a search comes to it last.
rng.seed(0)
check(topic_count=60, document_count=3, protection_count=120, combination_count=30, has_conflict=True)

check_rounding(topic_count=60, protection_count=120, combination_count=30)
check_rounding(topic_count=5000, protection_count=500, combination_count=200)

# Where every term is equally poor, the most changes tie.
for days in (10, 31):
    check(topic_count=60, document_count=1, protection_count=120, combination_count=30, days=[days])
