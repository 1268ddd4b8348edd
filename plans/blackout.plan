# All five fail at once in fast mode. Acknowledged writes are gone, so the cluster stays stopped.
5s cut all
7s restore all
12s end
