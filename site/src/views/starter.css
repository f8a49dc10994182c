/* A draft's name can be any length, until it's kept. */
small { overflow: hidden; text-overflow: ellipsis; white-space: nowrap; }
