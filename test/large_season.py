#!/usr/bin/env python3
"""Runs a very large department's season through the built server, and then restarts it."""
import json
import time

from built_server import PASSWORD, Person, logged, server, signed_in

PROFESSORS, APPLICANTS, COST = 20, 600, 50_000
MAX_REPLY = 3_000_000  # An open screen asks again after every change that anyone makes.
FIRST_YEAR = time.gmtime().tm_year + 1
YEARS = range(FIRST_YEAR, FIRST_YEAR + 5)


def setting(entries, amount):
    typed = [{"year": it["year"], "typed": str(amount) if it["year"] in YEARS else None} for it in entries]
    return {"was": entries, "now": typed}


def add_professors(admin):
    professors = []
    for number in range(PROFESSORS):
        email = f"professor{number}@example.com"
        admin.call("people/invite", name=f"Professor {number}", email=email, role="professor")
        Person().call("reset/set_password", code=logged(r"/reset#([\w.-]+)", number + 1), password=PASSWORD)
        professors.append(signed_in(email))
    for budget in admin.call("funds/list")["professors"]:
        admin.call("funds/set", professor_id=budget["professor_id"], change=setting(budget["entries"], 900_000))
    return professors


def add_applicants(admin, professors):
    """Every second applicant gets two pledges, which leave them half of each year short."""
    terms = {"first_year": FIRST_YEAR, "costs": [str(COST)] * len(YEARS)}
    for number in range(APPLICANTS):
        profile = {"name": f"Applicant {number}", "research": "", "background": "", "summary": ""}
        applicant = admin.call("applicants/add", details={"profile": profile, "terms": terms})
        for backer in (number, number + 1) if number % 2 == 0 else ():
            professor = professors[backer % PROFESSORS]
            entries = professor.call("pledges/mine", applicant_id=applicant)["entries"]
            professor.call("pledges/set", applicant_id=applicant, change=setting(entries, COST // 4))


def timed(person, route, **arguments):
    start = time.monotonic()
    result = person.call(route, **arguments)
    size = len(json.dumps(result, ensure_ascii=False))
    print(f"{route} took {time.monotonic() - start:.3f} s, for {size:,} characters")
    assert size < MAX_REPLY, f"{route} sent {size:,} characters"
    return result


with server():
    office = signed_in("admin@example.com")
    add_applicants(office, add_professors(office))

with server():
    reader = signed_in("professor0@example.com")
    gaps = [COST * len(YEARS) // 2] * (APPLICANTS // 2) + [COST * len(YEARS)] * (APPLICANTS // 2)
    assert sorted(it["gap"] for it in timed(reader, "board/list")) == gaps
    pages = [reader.call("suggestions/list", with_unbacked=True, page=it) for it in range(APPLICANTS // 10)]
    assert [it["gap"] for page in pages for it in page["suggestions"]] == gaps
    assert len(timed(reader, "portfolio/mine")["backed"]) == APPLICANTS // PROFESSORS

    # One professor can't make a screen too large for the others to load.
    discussed = reader.call("board/list")[0]["id"]
    for _ in range(2_000):
        reader.call("history/comment", applicant_id=discussed, text="x" * 2_000)
    timed(reader, "history/list", applicant_id=discussed, cursor="")

    # Nor can they with a token pledge to everyone. Two of the large pledges still complete anyone
    # who is half-funded, so no token is asked for.
    for it in reader.call("board/list"):
        if it["own_pledge"] == 0:
            entries = reader.call("pledges/mine", applicant_id=it["id"])["entries"]
            reader.call("pledges/set", applicant_id=it["id"], change=setting(entries, 1))
    found = timed(reader, "suggestions/list", with_unbacked=False, page=0)
    assert found["total"] == APPLICANTS
    assert [len(it["steps"]) for it in found["suggestions"]] == [2] * 10

    # Every applicant has an open plan, and most of them want the same money. Carrying one out makes
    # hundreds lapse in the same change.
    office = signed_in("admin@example.com")
    for it in reader.call("board/list"):
        steps = office.call("suggestions/one", applicant_id=it["id"])["steps"]
        office.call("plans/propose", applicant_id=it["id"], seen=[step["move"] for step in steps])
    found = timed(reader, "suggestions/list", with_unbacked=False, page=0)
    assert found["total"] == APPLICANTS and all(it["plan"] for it in found["suggestions"])
    awaited = timed(reader, "plans/count_awaiting")
    assert awaited > APPLICANTS // 2 and timed(reader, "suggestions/awaiting", page=0)["total"] == awaited

    first = found["suggestions"][0]
    for party in first["plan"]["parties"]:
        backer = signed_in(f"professor{party['name'].split()[1]}@example.com")
        was_last = timed(backer, "plans/agree", seen=first["plan"]["ballot"])
    assert was_last and reader.call("applicants/one", id=first["applicant_id"])["studentship"]["status"] == "ready"
    assert reader.call("plans/count_awaiting") < awaited

    # One step raises a year's cost for everyone, which ends every plan that's left.
    preview = timed(office, "costs/preview", year=FIRST_YEAR, amount=1_500)
    assert [(it["old_cost"], it["new_cost"]) for it in preview["rows"]] == [(COST, COST + 1_500)] * APPLICANTS
    assert [it["id"] for it in preview["rows"] if it["readiness"] == "lost"] == [first["applicant_id"]]
    timed(office, "costs/change", seen=preview["change"])

with server():
    reader = signed_in("professor0@example.com")
    raised = [COST + 1_500] + [COST] * (len(YEARS) - 1)
    assert [[cover["cost"] for cover in it["covers"]] for it in reader.call("board/list")] == [raised] * APPLICANTS
    assert reader.call("plans/count_awaiting") == 0
