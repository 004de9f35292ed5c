#!/usr/bin/env python3
# Measures how quickly the built program refuses a strip that's too large.
import os, pathlib, resource, subprocess

grounds = pathlib.Path(__file__).parent / "../grounds"


# Returns the message. The run only gets this many seconds of the processor's time.
def refusal(ground, options, seconds):
    run = subprocess.run(
        [os.environ["PROGRAM"], ground, "huge", *options.split()],
        capture_output=True,
        preexec_fn=lambda: resource.setrlimit(resource.RLIMIT_CPU, (seconds, seconds)),
    )
    assert run.returncode == 1 and not run.stdout and not os.path.exists("huge")
    return run.stderr


# Refusing the largest size takes under a second.
for ground in grounds.glob("*.lace"):
    assert refusal(ground, "--pairs 1000000 --repeats 1000000", 1).endswith(b"the most is 100,000\n")

# Refusing the most pins for plaits of 100,000 moves takes under three seconds and 1 GB.
torchon = (grounds / "torchon.lace").read_text()
pathlib.Path("plaits.lace").write_text(torchon.replace("CTpCT", "CT" * 50_000))
assert b" 9,800,004,000 moves" in refusal("plaits.lace", "--pairs 99 --repeats 1000", 3)
assert resource.getrusage(resource.RUSAGE_CHILDREN).ru_maxrss < 1_000_000  # In kilobytes.
