#!/usr/bin/env python3
"""Starts the built server on old_data/, which was saved before known pieces were refused. In its
audit "Rehearsal", olga revealed apple and omar pear. "Second" was then locked with the same seals."""
from helpers.service import log_in, running, sha256, use_saved_data

use_saved_data("old_data")

with running():
    ann, olga, omar = log_in("ann", "olga", "omar")
    paths = ann.audit_paths()

    shown = ann.call("GET", paths["Rehearsal"])["contests"]
    contests = [{"name": each["name"], "candidates": each["candidates"]} for each in shown]
    new = "/audits/" + ann.call("POST", "/audits", {"name": "New", "contests": contests})["id"]
    ann.call("POST", f"{new}/people", {"name": "olga", "role": "observer"})

    def check_apple_is_known():
        refusal = olga.call("PUT", f"{new}/seal", {"seal": sha256("apple")}, status=409)
        assert refusal["error"] == "piece_known"

    check_apple_is_known()
    for observer, piece in [(olga, "apple"), (omar, "pear")]:
        observer.call("POST", f"{paths['Second']}/reveal", {"piece": piece}, status=204)
    pulls = ann.all_pages(f"{paths['Second']}/rounds/1/pulls", "pulls")
    assert [pull["position"] for pull in pulls] == [25, 57, 71, 127, 151]

with running():
    check_apple_is_known()
