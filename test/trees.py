"""Makes trees of tickets for the scripts, and reads trees back."""
import os
import shutil
import stat

QUEUES = [f"queue-{number}" for number in range(8)]
NOTE_SIZE = 2000
SETTLED = 1.1  # After this many seconds, a file has long lain untouched.


def write(path, text):
    with open(path, "w") as file:
        file.write(text)


def read(path):
    with open(path) as file:
        return file.read()


def put(files):
    for path, text in files.items():
        os.makedirs(os.path.dirname(path), exist_ok=True)
        write(path, text)


def start_afresh():
    for name in os.listdir("."):
        shutil.rmtree(name)


def note_of(ticket):
    return f"{ticket} ".ljust(NOTE_SIZE, ".")


def make_tickets(count):
    """Returns each ticket's queue."""
    for folder in ["in", "out"]:
        shutil.rmtree(folder, ignore_errors=True)
    for queue in QUEUES:
        os.makedirs(f"in/{queue}")
    places = {f"t{number}": QUEUES[number % len(QUEUES)] for number in range(count)}
    for ticket, queue in places.items():
        os.mkdir(f"in/{queue}/{ticket}")
        write(f"in/{queue}/{ticket}/note", note_of(ticket))
    return places


def replace_with_same_inode(path, make, remove):
    """Replaces an entry with a new one, which has its inode number if the disk reuses that."""
    inode = os.stat(path).st_ino
    remove(path)
    spares = []
    for number in range(2000):
        spares.append(f"{path}-{number}")
        make(spares[-1])
        if os.stat(spares[-1]).st_ino == inode:
            break
    os.rename(spares.pop(), path)
    for spare in spares:
        remove(spare)
    print(f"{path} has its old inode:", os.stat(path).st_ino == inode)


def copied_places():
    places = {}
    for queue in os.listdir("out/copy"):
        for ticket in os.listdir(f"out/copy/{queue}"):
            assert ticket not in places, f"{ticket} is in the copy twice"
            places[ticket] = queue
    return places


def state_of(top):
    """Returns each path's details, and a hash of its contents if it's a file."""
    state = {}
    for folder, folders, files in os.walk(top):
        for name in folders + files:
            path = f"{folder}/{name}"
            found = os.lstat(path)
            contents = None
            if stat.S_ISREG(found.st_mode):
                with open(path, "rb") as file:
                    contents = hash(file.read())
            details = (found.st_mode, found.st_uid, found.st_gid, found.st_mtime_ns)
            state[path[len(top):]] = (details, contents)
    return state


def read_only(state):
    """Returns the state that a read-only copy of a tree should have."""
    return {
        path: ((mode & ~0o222 if stat.S_ISREG(mode) else mode, *others), contents)
        for path, ((mode, *others), contents) in state.items()
    }
