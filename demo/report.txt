28 lines: 3 distinct crashes in 4 whole traces, 1 incomplete trace

crash f941eca295105f8f (basalt), seen 2 times
  example from [us-2], line 3, at 08:12:00.340:
    *** Fatal signal SIGSEGV at 0x18
    #0 0x7f3a12c4 Octree::insert+0x4c (libphys.so)  [3 times]
    #3 0x55d01f00 main+0x20 (server)
    *** Core dumped

crash 58c1c248e8501d47 (cinder), seen 1 time
  example from [eu-1], line 2, at 08:12:00.340:
    !! Unhandled NullTarget: unit 17 has no target
      at Turret.aim (turret.cn:88)
      at World.tick (world.cn:210)
    !! Caused by AssetMissing: turret_mk2.mesh
      at Assets.load (assets.cn:31)
    !! End of trace

crash 47fb3a602fbfffb0 (quill), seen 1 time
  example from [ap-3], line 16, at 08:14:31.007:
    Script backtrace:
      > quest.on_enter, line 12
      > closure@0x55e1a0, line 40
    Script raised NilIndex: no field 'door'
      > quest.recover, line 77
    Script stopped by QuestFailed: gave up

incomplete 65eb7e5764514fea (basalt), seen 1 time
  1 cut short by the end of the log
  example from [eu-5], line 26, at 08:15:02.550:
    *** Fatal signal SIGABRT
    #0 0x7c001a10 Heap::check+0x9 (liballoc.so)
    *** While handling SIGBUS at 0x7c00f000
