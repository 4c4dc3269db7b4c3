# Times the built program, $PROGRAM, for the scripts beside this one.
import json
import os
import resource
import subprocess


# Returns the processor time that the scenario takes, in seconds, and its text report.
def timed_run(scenario):
    before = resource.getrusage(resource.RUSAGE_CHILDREN)
    report = subprocess.check_output([os.environ["PROGRAM"]], input=json.dumps(scenario), text=True)
    after = resource.getrusage(resource.RUSAGE_CHILDREN)
    return after.ru_utime + after.ru_stime - before.ru_utime - before.ru_stime, report
