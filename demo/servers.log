08:12:00.101 [eu-1] match 4411 started on Harbor
08:12:00.340 [eu-1] !! Unhandled NullTarget: unit 17 has no target
08:12:00.340 [us-2] *** Fatal signal SIGSEGV at 0x18
08:12:00.341 [eu-1]   at Turret.aim (turret.cn:88)
08:12:00.341 [us-2] #0 0x7f3a12c4 Octree::insert+0x4c (libphys.so)
08:12:00.341 [us-2] #1 0x7f3a1388 Octree::insert+0x110 (libphys.so)
08:12:00.341 [ap-3] player 9 joined
08:12:00.342 [eu-1]   at World.tick (world.cn:210)
08:12:00.342 [us-2] #2 0x7f3a1388 Octree::insert+0x110 (libphys.so)
08:12:00.342 [eu-1] !! Caused by AssetMissing: turret_mk2.mesh
08:12:00.342 [eu-1] autosave finished in 12 ms
08:12:00.343 [us-2] #3 0x55d01f00 main+0x20 (server)
08:12:00.343 [eu-1]   at Assets.load (assets.cn:31)
08:12:00.343 [us-2] *** Core dumped
08:12:00.344 [eu-1] !! End of trace
08:14:31.007 [ap-3] Script backtrace:
08:14:31.007 [us-4] *** Fatal signal SIGSEGV at 0x20
08:14:31.007 [ap-3]   > quest.on_enter, line 12
08:14:31.008 [us-4] #0 0x7e9902c4 Octree::insert+0x4c (libphys.so)
08:14:31.008 [ap-3]   > closure@0x55e1a0, line 40
08:14:31.008 [ap-3] Script raised NilIndex: no field 'door'
08:14:31.009 [us-4] #1 0x5611bf00 main+0x20 (server)
08:14:31.009 [ap-3]   > quest.recover, line 77
08:14:31.009 [us-4] *** Core dumped
08:14:31.010 [ap-3] Script stopped by QuestFailed: gave up
08:15:02.550 [eu-5] *** Fatal signal SIGABRT
08:15:02.550 [eu-5] #0 0x7c001a10 Heap::check+0x9 (liballoc.so)
08:15:02.551 [eu-5] *** While handling SIGBUS at 0x7c00f000
