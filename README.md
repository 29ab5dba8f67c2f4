# Parallel transformer tap changers

A simulated substation that control room software can poll and command over TCP.
