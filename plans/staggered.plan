# The machines fail one after another. Each loss makes the rest flush, so nothing is lost.
2s cut E
4s cut D
5s cut A
5200ms cut B
5400ms cut C
7s restore all
12s end
