#!/usr/bin/env python3
"""Starts the built server on data from a release that didn't record who is a student.

That release was given `current_student()` from src/department.tests, and a third professor, Cy. The
administrator then disabled Ann, took back Ines's offer, released all three years of Ann's pledge,
entered Uma, and proposed the suggestion for her as a plan, which takes Bob's money from Ines.
"""
import pathlib
import subprocess
import urllib.error

from built_server import server, signed_in

pathlib.Path("data").mkdir(mode=0o700)
subprocess.run(["tar", "-xzf", pathlib.Path(__file__).parent / "data/before_students.tar.gz", "-C", "data"], check=True)

for start in ("first", "second"):
    with server():
        office, bob = signed_in("admin@example.com"), signed_in("bob@example.com")
        ines, uma = [it["id"] for it in office.call("board/list")]
        assert office.call("suggestions/one", applicant_id=uma) is None, start
        assert bob.call("plans/count_awaiting") == 0
        history = office.call("history/list", applicant_id=uma, cursor="")["happenings"]
        assert [f"{it['author']} {it['deed']}" for it in history] == [
            "The app made a change, and the plan lapsed because it would have taken money from Ines, who was a student",
            "Department office proposed a plan to move money here, which asks Bob",
            "Department office entered this applicant",
        ]

        studentship = office.call("applicants/one", id=ines)["studentship"]
        assert [(it["name"], it["amounts"]) for it in studentship["backers"]] == [("Bob", [10_000, 12_000, 10_000])]

        try:
            office.call("offers/decide", seen=studentship, decision="close")
            raise AssertionError("Ines was closed, and nothing asked what was paid")
        except urllib.error.HTTPError as refusal:
            assert b"choose the last year that was paid" in refusal.read()
