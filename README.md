# Server Blocklist Review Console

A TCP console where a small social server's administrators combine shared blocklists, and see which follows a suspension would cut before they confirm it.
