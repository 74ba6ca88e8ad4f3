#!/usr/bin/env python3
# Recovers files on a real disk, which has ACLs and times of creation, and lets others write.
import errno, os, resource, shutil, signal, struct, subprocess

ACCESS, DEFAULT = "system.posix_acl_access", "system.posix_acl_default"


def run(*arguments, code=0, **options):
    ended = subprocess.run([os.environ["PROGRAM"], *arguments], capture_output=True, **options)
    assert ended.returncode == code, ended
    return (ended.stderr if code else ended.stdout).decode(errors="replace")


def write(path, data):
    with open(path, "wb") as file:
        file.write(data)


def read(path):
    with open(path, "rb") as file:
        return file.read()


def letting_in(user):
    entries = [(1, 6, -1), (2, 6, user), (4, 4, -1), (0x10, 6, -1), (0x20, 0, -1)]
    return struct.pack("<I", 2) + b"".join(struct.pack("<HHi", *entry) for entry in entries)


def details(path):
    stat = os.stat(path)
    acl = os.getxattr(path, ACCESS) if ACCESS in os.listxattr(path) else None
    return read(path), stat.st_mtime_ns, stat.st_mode, stat.st_uid, stat.st_gid, acl


def set_acl(path, name, acl):
    try:
        os.setxattr(path, name, acl)
    except OSError as error:
        if error.errno != errno.EOPNOTSUPP:
            raise


def versions_come_back_as_they_were():
    names = ["acl", "largest", "plain", "tool", os.fsdecode(b"Br\xfccke")]
    for name in names:
        write(f"club/{name}", b"stale")
    shutil.copytree("club", "laptop")
    set_acl("club", DEFAULT, letting_in(1003))  # No recovered file may inherit this.
    run("init", "club")
    assert run("protect", "club") == "Files: 5 protected.\n"

    for name in names:
        write(f"club/{name}", os.urandom(50_000_000 if name == "largest" else 9))
    set_acl("club/acl", ACCESS, letting_in(1001))
    if os.getuid() == 0:
        os.chown("club/tool", 1001, 50)
    os.chmod("club/tool", 0o6750)
    edited = [details(f"club/{name}") for name in names]
    assert run("scan", "club") == "Files: 5 edited.\n"

    for _ in range(2):
        subprocess.run("cp -a laptop/* club", shell=True, check=True)
        printed = run("scan", "club")
        assert printed.count("overwritten: ") == 5 and "set aside" not in printed, printed
        assert run("recover", "club", ".").count("recovered: ") == 5
        assert [details(f"club/{name}") for name in names] == edited
        assert run("scan", "club") == "Files: 5 edited.\n"

    assert run("list", "club").count("replaced: ") == 10


def an_open_file_stays_and_the_version_is_moved_over_it_later():
    write("club/rules", b"stale")
    run("init", "club")
    run("protect", "club")
    for text in [b"edit", b"stale"]:
        write("club/rules", text)
        run("scan", "club")

    with open("club/rules", "ab"):
        assert run("recover", "club", "rules") == "recovered: rules (as recovered-1-rules)\n"
    os.rename("club/recovered-1-rules", "club/rules")
    if subprocess.check_output(["stat", "-c", "%W", "club/rules"]).strip() != b"0":
        assert run("scan", "club") == "Files: 1 edited.\n"


def a_large_copy_breaks_off_twice():
    whole = os.urandom(40_000_000)
    write("club/rules", whole)
    run("init", "club")
    run("protect", "club")
    for text in [whole + b"NEW WORK", whole[:30_000_001], whole[:8192]]:
        write("club/rules", text)
        assert run("scan", "club") == "Files: 1 edited.\n"

    write("club/rules", whole)
    assert run("scan", "club").count("overwritten: ") == 1
    assert run("recover", "club", ".") == "recovered: rules\nrecovered: rules (as recovered-1-rules)\n"
    assert read("club/rules") == whole + b"NEW WORK" and read("club/recovered-1-rules") == whole[:8192]


def a_spare_that_cant_be_written_is_tried_again():
    def limit_files():
        signal.signal(signal.SIGXFSZ, signal.SIG_IGN)
        resource.setrlimit(resource.RLIMIT_FSIZE, (10_000, 10_000))

    run("init", "club")
    assert run("protect", "club") == "Files: 0 protected.\n"
    write("club/film", b"x" * 100_000)
    assert "spare of film" in run("scan", "club", code=1, preexec_fn=limit_files)
    assert run("scan", "club") == "No files have changed.\n"
    os.remove("club/film")
    run("scan", "club")
    assert run("recover", "club", "film") == "recovered: film\n"


for story in [
    versions_come_back_as_they_were,
    an_open_file_stays_and_the_version_is_moved_over_it_later,
    a_large_copy_breaks_off_twice,
    a_spare_that_cant_be_written_is_tried_again,
]:
    os.makedirs(f"{story.__name__}/club")
    os.chdir(story.__name__)
    story()
    os.chdir("..")
