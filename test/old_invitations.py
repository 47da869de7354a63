#!/usr/bin/env python3
"""Opens data from before invitations had admins, and disables an admin who has sent 2,000 since.

In old_invitations.tar.gz, the admin Zed has invited Pat as an admin and Sam as staff.
"""
from yard_server import PASSWORD, Client, serve, unpack


def listed(staff):
    return [(it["name"], it["role"], it.get("invited_by")) for it in staff.timed("people/list", 1)]


def play(staff):
    admins = [("Admin", "admin", None), ("Zed", "admin", None)]
    assert listed(staff) == admins + [("Pat", "admin", None), ("Sam", "staff", None)]

    zed = Client()
    zed.call("account/sign_in", email="zed@example.com", password=PASSWORD)
    zed.call("people/invite", name="Sam", email="sam@example.com", role="staff")
    for i in range(2_000):
        zed.call("people/invite", name="Kim", email=f"kim{i}@example.com", role="admin")
    assert listed(staff)[3] == ("Sam", "staff", "Zed (zed@example.com)")

    staff.timed("people/set_disabled", id=staff.call("people/list")[1]["id"], is_disabled=True)
    assert listed(staff) == admins + [("Pat", "admin", None)]


unpack("old_invitations.tar.gz")
serve(play)
