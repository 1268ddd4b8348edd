# The leader and a follower are cut off. The other three carry on in careful mode.
3s isolate A B
6s reconnect
12s end
