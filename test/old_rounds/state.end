
3427613222 45413 186 2 4888
