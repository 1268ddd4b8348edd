# Three machines fail at once, the leader among them. The other two vouch for what they forgot.
3s cut A B C
5s restore all
12s end
