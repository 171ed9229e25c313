{"change_count":4}
bade183c35a21ecb511d852265792d2a5c88099fb1b6e4777b4ebc9ba5d3fd49
