#!/usr/bin/env python3
# A folder that `keep` makes again has its old ACLs. The simulated disk has none.
import errno, os, shutil, struct, subprocess, sys

ACCESS, DEFAULT = "system.posix_acl_access", "system.posix_acl_default"


def run(*arguments):
    subprocess.run([os.environ["PROGRAM"], *arguments], check=True, stdout=subprocess.DEVNULL)


# Everyone may read, except this user. The mode is still 755, as that of any new folder is.
def shutting_out(user):
    entries = [(1, 7, -1), (2, 0, user), (4, 5, -1), (0x10, 5, -1), (0x20, 5, -1)]
    return struct.pack("<I", 2) + b"".join(struct.pack("<HHi", *entry) for entry in entries)


def acls_of(folder):
    names = {ACCESS, DEFAULT}.intersection(os.listxattr(folder))
    return {name: os.getxattr(folder, name) for name in names}


def fill(folder):
    os.makedirs(folder)
    for name in "abc":
        with open(f"{folder}/{name}", "w") as file:
            file.write(name)


os.umask(0o022)
for number, names in enumerate([[], [ACCESS], [DEFAULT], [ACCESS, DEFAULT]]):
    drive = f"club{number}"
    folder = f"{drive}/p"
    fill(folder)
    run("init", drive)
    shutil.rmtree(folder)
    run("scan", drive)

    fill(folder)
    acls = {name: shutting_out(1001 + at) for at, name in enumerate(names)}
    try:
        for name, acl in acls.items():
            os.setxattr(folder, name, acl)
        if not acls:
            os.setxattr(drive, DEFAULT, shutting_out(1003))  # The folder mustn't inherit this.
    except OSError as error:
        if error.errno == errno.EOPNOTSUPP:
            sys.exit()  # This disk has no ACLs.
        raise

    run("scan", drive)
    run("scan", drive, "--gap", "0s")
    assert not os.path.exists(folder)
    run("keep", drive, "p")
    assert acls_of(folder) == acls, f"{names} became {acls_of(folder)}"
