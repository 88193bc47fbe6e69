// The bytes of memory and of temporary space that a build may use, or one index's share of those.
pub data Budget { memory: Size, temp: Size }
